<svg xmlns="http://www.w3.org/2000/svg" viewBox="-1 -1.5 35 35" stroke="#5b4127" stroke-width="1.2">
  <path d="M18 0h15v15H18z" fill="#e9a54b"/>
  <path d="M14 15h19v8H14z" fill="#e8d07a"/>
  <path d="M0 0h18v18H0z" fill="#7fb069"/>
  <path d="M0 18h14v14H0z" fill="#e58b76"/>
  <path d="M14 22h10v10H14z" fill="#8db7dd"/>
  <path d="M24 23h9v9h-9z" fill="#b3a0d6"/>
</svg>
