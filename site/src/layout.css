/* A save can fail anywhere down a long screen, so its warning stays just under the top bar. */
@media screen {
  .unsaved { position: sticky; top: 3.75rem; z-index: 5 }
}
