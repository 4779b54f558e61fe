<svg xmlns="http://www.w3.org/2000/svg" viewBox="0 0 16 16" shape-rendering="crispEdges">
  <path fill="#171325" d="M0 0h16v16H0z"/>
  <path fill="#f5484f" d="M4 0h3v8H0V5h4z"/>
  <path fill="#33bdf0" d="M9 0h3v12h4v3H9z"/>
  <path fill="#ffd23c" d="M3 10h3v1h1v3H6v1H3v-1H2v-3h1z"/>
</svg>
