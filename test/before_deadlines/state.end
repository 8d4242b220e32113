
3448780905 17759 24 2 5061
