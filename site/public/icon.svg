<svg xmlns="http://www.w3.org/2000/svg" viewBox="0 0 32 32"><rect x="4" y="11" width="24" height="17" rx="2" fill="#2f6b57"/><rect x="2" y="4" width="28" height="8" rx="2" fill="#d9bd72"/><rect x="11" y="16" width="10" height="4" rx="1" fill="#f8f5ec"/></svg>
