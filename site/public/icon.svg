<svg xmlns="http://www.w3.org/2000/svg" viewBox="0 0 7 7" shape-rendering="crispEdges">
  <path d="M0 0h7v7H0z" fill="#922224"/>
  <path d="M3 1h1v1h1v1h1v1H5v1H4v1H3V5H2V4H1V3h1V2h1z" fill="#f0e2c4"/>
  <path d="M3 3h1v1H3z" fill="#203062"/>
</svg>
