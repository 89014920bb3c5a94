.choices { --gap: 0.5rem }
