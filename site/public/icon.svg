<svg xmlns="http://www.w3.org/2000/svg" viewBox="0 0 46 46">
  <path d="M0 2l46 6M23 5v8" stroke="#8f6bff" stroke-width="3"/>
  <rect x="6" y="12" width="34" height="33" rx="8" fill="#ffc53d"/>
  <rect x="10" y="17" width="26" height="15" rx="4" fill="#211a3d"/>
</svg>
