<svg xmlns="http://www.w3.org/2000/svg" viewBox="-50 -50 100 100" fill="#dbab37"><path d="M-35-35H35V35H-35Z"/><path d="M0-50 50 0 0 50-50 0Z"/><circle r="16" fill="#1a2352"/></svg>
