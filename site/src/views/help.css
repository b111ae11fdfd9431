.rules { display: grid; gap: .7rem; padding-left: 1.4rem; line-height: 1.5 }
code { white-space: nowrap }
