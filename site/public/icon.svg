<svg xmlns="http://www.w3.org/2000/svg" viewBox="0 0 32 32">
  <path fill="#d9503f" d="M1 2h22v5H7v6h16v5H7v6h16v5H1z"/>
  <path fill="#4f8fd6" d="M31 4H25v3.5H9v5h16v6H9v5h16V31h6z"/>
</svg>
