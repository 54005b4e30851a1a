<svg xmlns="http://www.w3.org/2000/svg" viewBox="0 0 32 32" fill="none" stroke-linecap="round">
  <path d="M2 28 8 22M23 8 29 2" stroke="#7d140b" stroke-width="3"/>
  <path d="M9 22Q20 20 22 9" stroke="#7d140b" stroke-width="13"/>
  <path d="M9 22Q20 20 22 9" stroke="#e9503a" stroke-width="10"/>
</svg>
