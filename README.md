# Household shopping list
A TCP server that combines recipes and requests into one live shopping list.
