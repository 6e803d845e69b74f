<svg xmlns="http://www.w3.org/2000/svg" viewBox="0 0 32 32"><rect width="32" height="32" rx="7" fill="#211d19"/><path d="M8 10h16l-8 14z" fill="#ffb347"/></svg>
