/* The picture glides after a zoom button is pressed, but it has to keep up with fingers. */
.is-pinching :global(.zoomable-picture) { transition: none !important }
