
553420811 11524 16 2 5221
