<svg xmlns="http://www.w3.org/2000/svg" viewBox="0 0 32 32"><rect width="32" height="32" rx="7" fill="#17503a"/><ellipse cx="16" cy="24" rx="11" ry="4" fill="#63ad6c"/><path d="M14 24V5" stroke="#f4f1e4" stroke-width="2" stroke-linecap="round"/><path d="M15 5l11 4.5L15 14z" fill="#ee6c4d"/></svg>
