.reports { padding: 0 1rem 1rem; font-size: 0.9rem }
.reports :global([role=tabpanel]) { margin: 0; padding: 0.4rem 0 0 }
.reports :global(:is(td, th)) { height: auto; padding: 0.3rem 0 }
.reports :global(th button) { margin-inline: 0; padding-inline: 0; gap: 0 }
