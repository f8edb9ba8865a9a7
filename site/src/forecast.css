/* It stays in view, since nobody can scroll the desk while they're on a marker. */
.forecast {
  position: sticky;
  bottom: 0;
  margin: 0;
  padding: 0.5rem 0.75rem;
  border-radius: 0.5rem;
  background: #fff0a8;
  box-shadow: 0 0 0.75rem #0005;
  outline: 1px solid transparent; /* A contrast theme draws this in place of the shadow. */
}
