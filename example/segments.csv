name,south,north,west,east
Tarapacá,-23,-18,-72,-68
Atacama,-30,-23,-72.5,-68.5
Maule,-36,-30,-73.5,-70
Maule,-38,-36,-75,-71
