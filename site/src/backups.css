.choices { --gap: 0.5rem }
.choices :global(button) { width: 100% }
