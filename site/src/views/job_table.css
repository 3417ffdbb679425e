/* With a response and a verdict, a row only just fits beside the setup. */
@media (min-width: 900px) {
  .jobs :global(:is(th, td):not(:first-child, :last-child)) { padding-inline: 0.45rem }
  .row-link { white-space: nowrap }
}

.badge { white-space: normal }
