<svg xmlns="http://www.w3.org/2000/svg" width="88" height="80"><path d="M0 1H88M0 41H88M1 1V41M45 41V80" stroke="#fff" stroke-opacity=".5" stroke-width="2"/></svg>
