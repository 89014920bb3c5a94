.delete { margin-inline-end: auto }
.problem { max-width: none }
