.slip-screen { display: grid; grid-template-columns: minmax(0, 1fr) auto; grid-template-areas: "top top" "tabs viewing" "slip slip" }
.slip-screen > :global(.past-notice), .top { grid-area: top; min-height: 2.75rem; margin-bottom: .75rem }
.sides { display: contents }
.sides > :global([role=tablist]) { grid-area: tabs; align-self: end; border: 0; box-shadow: none }
.sides > :global([role=tabpanel]), .empty { grid-area: slip; margin: 0; padding: 0 }
.viewing { grid-area: viewing; align-items: center; gap: .5rem 1.25rem; padding-bottom: .4rem; font-size: .875rem }
.viewing > label { align-self: center; margin: 0; padding: 0; white-space: nowrap }

@media screen and (width < 46rem) {
  .slip-screen { grid-template-areas: "top top" "viewing viewing" "tabs tabs" "slip slip" }
  .top.row { gap: .4rem }
  .top.row > :global(.ghost) { padding-inline: .3rem }
  .viewing { column-gap: .75rem; font-size: .8rem }
  .viewing :global(.as-of) { font-size: inherit }
}
