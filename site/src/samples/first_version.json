{"bridge":{"gorge":"brook","strands":[{"bud":"west_foot","age":5},{"bud":"east_bough","age":4},{"bud":"east_foot","age":1},{"bud":"west_foot","age":0}],"knots":[{"place":{"x":340,"y":360},"strand":0,"is_on_tree":true,"bank":"west"},{"place":{"x":350,"y":360},"strand":0,"is_on_tree":false},{"place":{"x":360,"y":360},"strand":0,"is_on_tree":false},{"place":{"x":370,"y":360.2},"strand":0,"is_on_tree":false},{"place":{"x":380,"y":360.6},"strand":0,"is_on_tree":false},{"place":{"x":840,"y":210},"strand":1,"is_on_tree":true},{"place":{"x":830.1,"y":211.4},"strand":1,"is_on_tree":false},{"place":{"x":820.2,"y":212.9},"strand":1,"is_on_tree":false},{"place":{"x":860,"y":360},"strand":2,"is_on_tree":true,"bank":"east"},{"place":{"x":850.6,"y":363.5},"strand":2,"is_on_tree":false},{"place":{"x":843.1,"y":370.1},"strand":2,"is_on_tree":false},{"place":{"x":838.4,"y":378.9},"strand":2,"is_on_tree":false},{"place":{"x":834.4,"y":388.1},"strand":2,"is_on_tree":false},{"place":{"x":830.5,"y":397.3},"strand":2,"is_on_tree":false},{"place":{"x":826.7,"y":406.6},"strand":2,"is_on_tree":false},{"place":{"x":823.1,"y":415.9},"strand":2,"is_on_tree":false},{"place":{"x":819.6,"y":425.3},"strand":2,"is_on_tree":false},{"place":{"x":816.3,"y":434.7},"strand":2,"is_on_tree":false},{"place":{"x":813.2,"y":444.2},"strand":2,"is_on_tree":false},{"place":{"x":810.3,"y":453.8},"strand":2,"is_on_tree":false},{"place":{"x":807.5,"y":463.4},"strand":2,"is_on_tree":false},{"place":{"x":804.9,"y":473.1},"strand":2,"is_on_tree":false},{"place":{"x":802.5,"y":482.8},"strand":2,"is_on_tree":false},{"place":{"x":340,"y":360},"strand":3,"is_on_tree":true,"bank":"west"},{"place":{"x":349.8,"y":358},"strand":3,"is_on_tree":false},{"place":{"x":359.6,"y":356},"strand":3,"is_on_tree":false},{"place":{"x":369.4,"y":354},"strand":3,"is_on_tree":false},{"place":{"x":379.2,"y":352},"strand":3,"is_on_tree":false},{"place":{"x":389,"y":350},"strand":3,"is_on_tree":false}],"joins":[{"older":0,"newer":1},{"older":1,"newer":2},{"older":2,"newer":3},{"older":3,"newer":4},{"older":5,"newer":6},{"older":6,"newer":7},{"older":8,"newer":9},{"older":9,"newer":10},{"older":10,"newer":11},{"older":11,"newer":12},{"older":12,"newer":13},{"older":13,"newer":14},{"older":14,"newer":15},{"older":15,"newer":16},{"older":16,"newer":17},{"older":17,"newer":18},{"older":18,"newer":19},{"older":19,"newer":20},{"older":20,"newer":21},{"older":21,"newer":22},{"older":23,"newer":24},{"older":0,"newer":24},{"older":24,"newer":25},{"older":25,"newer":26},{"older":26,"newer":27},{"older":27,"newer":28}],"lifelines":[{"previous":0,"join":0,"steps":0},{"previous":0,"join":0,"steps":1},{"previous":1,"join":1,"steps":2},{"previous":2,"join":2,"steps":3},{"previous":3,"join":3,"steps":4},{"previous":0,"join":0,"steps":0},{"previous":5,"join":4,"steps":1},{"previous":6,"join":5,"steps":2},{"previous":0,"join":0,"steps":0},{"previous":8,"join":6,"steps":1},{"previous":9,"join":7,"steps":2},{"previous":10,"join":8,"steps":3},{"previous":11,"join":9,"steps":4},{"previous":12,"join":10,"steps":5},{"previous":13,"join":11,"steps":6},{"previous":14,"join":12,"steps":7},{"previous":15,"join":13,"steps":8},{"previous":16,"join":14,"steps":9},{"previous":17,"join":15,"steps":10},{"previous":18,"join":16,"steps":11},null,null,null,{"previous":0,"join":0,"steps":0},{"previous":23,"join":20,"steps":1},{"previous":24,"join":22,"steps":2},{"previous":25,"join":23,"steps":3},{"previous":26,"join":24,"steps":4},{"previous":27,"join":25,"steps":5}]},"tip":{"place":{"x":389,"y":350},"heading":-0.20000000000000018,"overhang":1,"steps":5},"years_passed":5,"crossing_years":[]}
