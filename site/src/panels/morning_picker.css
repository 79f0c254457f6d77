.choice { display: grid; padding-block: 0.25rem; text-align: start }
