/* With a response and a verdict, a row only just fits beside the setup. */
.jobs :global(:is(th, td):not(:first-child)) { padding-inline-start: 0 }
.badge { white-space: normal }
