.toolbar { display: flex; flex-wrap: wrap; align-items: center; justify-content: center; gap: .25rem }
