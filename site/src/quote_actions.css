.offer small { display: block }
