<svg xmlns="http://www.w3.org/2000/svg" viewBox="0 0 32 32">
  <rect width="32" height="32" rx="6" fill="#fad9ae"/>
  <path d="M0 23h32v3a6 6 0 0 1-6 6H6a6 6 0 0 1-6-6Z" fill="#4b6b4b"/>
  <path d="M5 22h0M9.5 11h0M16 6h0M22.5 11h0M27 22h0" stroke="#dc5226" stroke-width="5.5" stroke-linecap="round"/>
</svg>
