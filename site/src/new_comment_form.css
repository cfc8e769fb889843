form.card { gap: .875rem }
form.card :global(button + button) { margin-inline-start: .5rem }
