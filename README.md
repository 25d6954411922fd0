# addresses

A Stet package that names parts of a text with selectors such as `10,+5` and `after 'Setup' until blank line`.
