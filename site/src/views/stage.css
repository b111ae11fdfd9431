.stage { position: relative; width: 100% }
#sheet { display: block; width: 100%; user-select: none; -webkit-user-select: none }
