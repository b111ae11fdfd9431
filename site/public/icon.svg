<svg xmlns="http://www.w3.org/2000/svg" viewBox="0 0 32 32">
  <path d="M5 5h22v22H5z" fill="#fffdf8"/>
  <path d="M5 5v22M27 5v22" stroke="#14618f" stroke-width="3"/>
  <path d="M3.5 5h25M3.5 27h25" stroke="#b3283f" stroke-width="3"/>
  <path d="M12 0l10 5-10 5zM20 22l-10 5 10 5z" fill="#b3283f"/>
</svg>
