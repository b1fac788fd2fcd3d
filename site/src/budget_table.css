/* The columns for detritus and outside food fit a laptop only if the rest close up. */
.wide :global(:is(th, td):not(:first-child)) { padding-inline: 6px; }
.wide :global(thead button) { height: auto; padding-block: 4px; text-align: end; white-space: normal; }
