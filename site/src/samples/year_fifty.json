{"bridge":{"gorge":"brook","strands":[{"bud":"west_foot","age":49},{"bud":"west_foot","age":9},{"bud":"west_bough","age":3},{"bud":"east_bough","age":2}],"knots":[{"place":{"x":340,"y":360},"strand":0,"is_on_tree":true,"bank":"west"},{"place":{"x":350,"y":360},"strand":0,"is_on_tree":false},{"place":{"x":360,"y":360},"strand":0,"is_on_tree":false},{"place":{"x":370,"y":360},"strand":0,"is_on_tree":false},{"place":{"x":380,"y":360},"strand":0,"is_on_tree":false},{"place":{"x":390,"y":360},"strand":0,"is_on_tree":false},{"place":{"x":400,"y":360},"strand":0,"is_on_tree":false},{"place":{"x":410,"y":360},"strand":0,"is_on_tree":false},{"place":{"x":420,"y":360},"strand":0,"is_on_tree":false},{"place":{"x":430,"y":360},"strand":0,"is_on_tree":false},{"place":{"x":440,"y":360},"strand":0,"is_on_tree":false},{"place":{"x":450,"y":360},"strand":0,"is_on_tree":false},{"place":{"x":460,"y":360},"strand":0,"is_on_tree":false},{"place":{"x":470,"y":360},"strand":0,"is_on_tree":false},{"place":{"x":480,"y":360},"strand":0,"is_on_tree":false},{"place":{"x":490,"y":360},"strand":0,"is_on_tree":false},{"place":{"x":500,"y":360},"strand":0,"is_on_tree":false},{"place":{"x":510,"y":360},"strand":0,"is_on_tree":false},{"place":{"x":520,"y":360},"strand":0,"is_on_tree":false},{"place":{"x":530,"y":360},"strand":0,"is_on_tree":false},{"place":{"x":540,"y":360},"strand":0,"is_on_tree":false},{"place":{"x":550,"y":360},"strand":0,"is_on_tree":false},{"place":{"x":560,"y":360},"strand":0,"is_on_tree":false},{"place":{"x":570,"y":360},"strand":0,"is_on_tree":false},{"place":{"x":580,"y":360},"strand":0,"is_on_tree":false},{"place":{"x":590,"y":360},"strand":0,"is_on_tree":false},{"place":{"x":600,"y":360},"strand":0,"is_on_tree":false},{"place":{"x":610,"y":360},"strand":0,"is_on_tree":false},{"place":{"x":620,"y":360},"strand":0,"is_on_tree":false},{"place":{"x":630,"y":360},"strand":0,"is_on_tree":false},{"place":{"x":640,"y":360},"strand":0,"is_on_tree":false},{"place":{"x":650,"y":360},"strand":0,"is_on_tree":false},{"place":{"x":660,"y":360},"strand":0,"is_on_tree":false},{"place":{"x":670,"y":360},"strand":0,"is_on_tree":false},{"place":{"x":680,"y":360},"strand":0,"is_on_tree":false},{"place":{"x":690,"y":360},"strand":0,"is_on_tree":false},{"place":{"x":700,"y":360},"strand":0,"is_on_tree":false},{"place":{"x":710,"y":360},"strand":0,"is_on_tree":false},{"place":{"x":720,"y":360},"strand":0,"is_on_tree":false},{"place":{"x":730,"y":360},"strand":0,"is_on_tree":false},{"place":{"x":740,"y":360},"strand":0,"is_on_tree":false},{"place":{"x":750,"y":360},"strand":0,"is_on_tree":false},{"place":{"x":760,"y":360},"strand":0,"is_on_tree":false},{"place":{"x":770,"y":360},"strand":0,"is_on_tree":false},{"place":{"x":780,"y":360},"strand":0,"is_on_tree":false},{"place":{"x":790,"y":360},"strand":0,"is_on_tree":false},{"place":{"x":800,"y":360},"strand":0,"is_on_tree":false},{"place":{"x":810,"y":360},"strand":0,"is_on_tree":false},{"place":{"x":820,"y":360},"strand":0,"is_on_tree":false},{"place":{"x":830,"y":360},"strand":0,"is_on_tree":false},{"place":{"x":840,"y":360},"strand":0,"is_on_tree":false},{"place":{"x":850,"y":360},"strand":0,"is_on_tree":false},{"place":{"x":860,"y":360},"strand":0,"is_on_tree":false,"bank":"east"},{"place":{"x":340,"y":360},"strand":1,"is_on_tree":true,"bank":"west"},{"place":{"x":340,"y":350},"strand":1,"is_on_tree":false},{"place":{"x":340,"y":340},"strand":1,"is_on_tree":false},{"place":{"x":340,"y":330},"strand":1,"is_on_tree":false},{"place":{"x":340,"y":320},"strand":1,"is_on_tree":false},{"place":{"x":350,"y":320},"strand":1,"is_on_tree":false},{"place":{"x":360,"y":320},"strand":1,"is_on_tree":false},{"place":{"x":370,"y":320},"strand":1,"is_on_tree":false},{"place":{"x":380,"y":320},"strand":1,"is_on_tree":false},{"place":{"x":390,"y":320},"strand":1,"is_on_tree":false},{"place":{"x":400,"y":320},"strand":1,"is_on_tree":false},{"place":{"x":410,"y":320},"strand":1,"is_on_tree":false},{"place":{"x":420,"y":320},"strand":1,"is_on_tree":false},{"place":{"x":430,"y":320},"strand":1,"is_on_tree":false},{"place":{"x":440,"y":320},"strand":1,"is_on_tree":false},{"place":{"x":450,"y":320},"strand":1,"is_on_tree":false},{"place":{"x":460,"y":320},"strand":1,"is_on_tree":false},{"place":{"x":470,"y":320},"strand":1,"is_on_tree":false},{"place":{"x":480,"y":320},"strand":1,"is_on_tree":false},{"place":{"x":480,"y":330},"strand":1,"is_on_tree":false},{"place":{"x":480,"y":340},"strand":1,"is_on_tree":false},{"place":{"x":480,"y":350},"strand":1,"is_on_tree":false},{"place":{"x":480,"y":360},"strand":1,"is_on_tree":false},{"place":{"x":480,"y":350},"strand":1,"is_on_tree":false},{"place":{"x":480,"y":340},"strand":1,"is_on_tree":false},{"place":{"x":480,"y":330},"strand":1,"is_on_tree":false},{"place":{"x":480,"y":320},"strand":1,"is_on_tree":false},{"place":{"x":490,"y":320},"strand":1,"is_on_tree":false},{"place":{"x":500,"y":320},"strand":1,"is_on_tree":false},{"place":{"x":510,"y":320},"strand":1,"is_on_tree":false},{"place":{"x":520,"y":320},"strand":1,"is_on_tree":false},{"place":{"x":530,"y":320},"strand":1,"is_on_tree":false},{"place":{"x":540,"y":320},"strand":1,"is_on_tree":false},{"place":{"x":550,"y":320},"strand":1,"is_on_tree":false},{"place":{"x":560,"y":320},"strand":1,"is_on_tree":false},{"place":{"x":570,"y":320},"strand":1,"is_on_tree":false},{"place":{"x":580,"y":320},"strand":1,"is_on_tree":false},{"place":{"x":590,"y":320},"strand":1,"is_on_tree":false},{"place":{"x":600,"y":320},"strand":1,"is_on_tree":false},{"place":{"x":600,"y":330},"strand":1,"is_on_tree":false},{"place":{"x":600,"y":340},"strand":1,"is_on_tree":false},{"place":{"x":600,"y":350},"strand":1,"is_on_tree":false},{"place":{"x":600,"y":360},"strand":1,"is_on_tree":false},{"place":{"x":600,"y":350},"strand":1,"is_on_tree":false},{"place":{"x":600,"y":340},"strand":1,"is_on_tree":false},{"place":{"x":600,"y":330},"strand":1,"is_on_tree":false},{"place":{"x":600,"y":320},"strand":1,"is_on_tree":false},{"place":{"x":610,"y":320},"strand":1,"is_on_tree":false},{"place":{"x":620,"y":320},"strand":1,"is_on_tree":false},{"place":{"x":630,"y":320},"strand":1,"is_on_tree":false},{"place":{"x":640,"y":320},"strand":1,"is_on_tree":false},{"place":{"x":650,"y":320},"strand":1,"is_on_tree":false},{"place":{"x":660,"y":320},"strand":1,"is_on_tree":false},{"place":{"x":670,"y":320},"strand":1,"is_on_tree":false},{"place":{"x":680,"y":320},"strand":1,"is_on_tree":false},{"place":{"x":690,"y":320},"strand":1,"is_on_tree":false},{"place":{"x":700,"y":320},"strand":1,"is_on_tree":false},{"place":{"x":710,"y":320},"strand":1,"is_on_tree":false},{"place":{"x":720,"y":320},"strand":1,"is_on_tree":false},{"place":{"x":720,"y":330},"strand":1,"is_on_tree":false},{"place":{"x":720,"y":340},"strand":1,"is_on_tree":false},{"place":{"x":720,"y":350},"strand":1,"is_on_tree":false},{"place":{"x":720,"y":360},"strand":1,"is_on_tree":false},{"place":{"x":720,"y":350},"strand":1,"is_on_tree":false},{"place":{"x":720,"y":340},"strand":1,"is_on_tree":false},{"place":{"x":720,"y":330},"strand":1,"is_on_tree":false},{"place":{"x":720,"y":320},"strand":1,"is_on_tree":false},{"place":{"x":730,"y":320},"strand":1,"is_on_tree":false},{"place":{"x":740,"y":320},"strand":1,"is_on_tree":false},{"place":{"x":750,"y":320},"strand":1,"is_on_tree":false},{"place":{"x":760,"y":320},"strand":1,"is_on_tree":false},{"place":{"x":770,"y":320},"strand":1,"is_on_tree":false},{"place":{"x":780,"y":320},"strand":1,"is_on_tree":false},{"place":{"x":790,"y":320},"strand":1,"is_on_tree":false},{"place":{"x":800,"y":320},"strand":1,"is_on_tree":false},{"place":{"x":810,"y":320},"strand":1,"is_on_tree":false},{"place":{"x":820,"y":320},"strand":1,"is_on_tree":false},{"place":{"x":830,"y":320},"strand":1,"is_on_tree":false},{"place":{"x":840,"y":320},"strand":1,"is_on_tree":false},{"place":{"x":850,"y":320},"strand":1,"is_on_tree":false},{"place":{"x":860,"y":320},"strand":1,"is_on_tree":false},{"place":{"x":360,"y":210},"strand":2,"is_on_tree":true},{"place":{"x":370,"y":210},"strand":2,"is_on_tree":false},{"place":{"x":380,"y":210},"strand":2,"is_on_tree":false},{"place":{"x":390,"y":210},"strand":2,"is_on_tree":false},{"place":{"x":400,"y":210},"strand":2,"is_on_tree":false},{"place":{"x":410,"y":210},"strand":2,"is_on_tree":false},{"place":{"x":420,"y":210},"strand":2,"is_on_tree":false},{"place":{"x":430,"y":210},"strand":2,"is_on_tree":false},{"place":{"x":440,"y":210},"strand":2,"is_on_tree":false},{"place":{"x":450,"y":210},"strand":2,"is_on_tree":false},{"place":{"x":460,"y":210},"strand":2,"is_on_tree":false},{"place":{"x":470,"y":210},"strand":2,"is_on_tree":false},{"place":{"x":480,"y":210},"strand":2,"is_on_tree":false},{"place":{"x":490,"y":210},"strand":2,"is_on_tree":false},{"place":{"x":500,"y":210},"strand":2,"is_on_tree":false},{"place":{"x":510,"y":210},"strand":2,"is_on_tree":false},{"place":{"x":520,"y":210},"strand":2,"is_on_tree":false},{"place":{"x":520,"y":220},"strand":2,"is_on_tree":false},{"place":{"x":520,"y":230},"strand":2,"is_on_tree":false},{"place":{"x":520,"y":240},"strand":2,"is_on_tree":false},{"place":{"x":520,"y":250},"strand":2,"is_on_tree":false},{"place":{"x":520,"y":260},"strand":2,"is_on_tree":false},{"place":{"x":520,"y":270},"strand":2,"is_on_tree":false},{"place":{"x":520,"y":280},"strand":2,"is_on_tree":false},{"place":{"x":520,"y":290},"strand":2,"is_on_tree":false},{"place":{"x":520,"y":300},"strand":2,"is_on_tree":false},{"place":{"x":520,"y":310},"strand":2,"is_on_tree":false},{"place":{"x":520,"y":320},"strand":2,"is_on_tree":false},{"place":{"x":520,"y":330},"strand":2,"is_on_tree":false},{"place":{"x":520,"y":340},"strand":2,"is_on_tree":false},{"place":{"x":520,"y":350},"strand":2,"is_on_tree":false},{"place":{"x":520,"y":360},"strand":2,"is_on_tree":false},{"place":{"x":840,"y":210},"strand":3,"is_on_tree":true},{"place":{"x":830,"y":210},"strand":3,"is_on_tree":false},{"place":{"x":820,"y":210},"strand":3,"is_on_tree":false},{"place":{"x":810,"y":210},"strand":3,"is_on_tree":false},{"place":{"x":800,"y":210},"strand":3,"is_on_tree":false},{"place":{"x":790,"y":210},"strand":3,"is_on_tree":false},{"place":{"x":780,"y":210},"strand":3,"is_on_tree":false},{"place":{"x":770,"y":210},"strand":3,"is_on_tree":false},{"place":{"x":760,"y":210},"strand":3,"is_on_tree":false},{"place":{"x":750,"y":210},"strand":3,"is_on_tree":false},{"place":{"x":740,"y":210},"strand":3,"is_on_tree":false},{"place":{"x":730,"y":210},"strand":3,"is_on_tree":false},{"place":{"x":720,"y":210},"strand":3,"is_on_tree":false},{"place":{"x":710,"y":210},"strand":3,"is_on_tree":false},{"place":{"x":700,"y":210},"strand":3,"is_on_tree":false},{"place":{"x":690,"y":210},"strand":3,"is_on_tree":false},{"place":{"x":680,"y":210},"strand":3,"is_on_tree":false},{"place":{"x":680,"y":220},"strand":3,"is_on_tree":false},{"place":{"x":680,"y":230},"strand":3,"is_on_tree":false},{"place":{"x":680,"y":240},"strand":3,"is_on_tree":false},{"place":{"x":680,"y":250},"strand":3,"is_on_tree":false},{"place":{"x":680,"y":260},"strand":3,"is_on_tree":false},{"place":{"x":680,"y":270},"strand":3,"is_on_tree":false},{"place":{"x":680,"y":280},"strand":3,"is_on_tree":false},{"place":{"x":680,"y":290},"strand":3,"is_on_tree":false},{"place":{"x":680,"y":300},"strand":3,"is_on_tree":false},{"place":{"x":680,"y":310},"strand":3,"is_on_tree":false},{"place":{"x":680,"y":320},"strand":3,"is_on_tree":false},{"place":{"x":680,"y":330},"strand":3,"is_on_tree":false},{"place":{"x":680,"y":340},"strand":3,"is_on_tree":false},{"place":{"x":680,"y":350},"strand":3,"is_on_tree":false},{"place":{"x":680,"y":360},"strand":3,"is_on_tree":false}],"joins":[{"older":0,"newer":1},{"older":1,"newer":2},{"older":2,"newer":3},{"older":3,"newer":4},{"older":4,"newer":5},{"older":5,"newer":6},{"older":6,"newer":7},{"older":7,"newer":8},{"older":8,"newer":9},{"older":9,"newer":10},{"older":10,"newer":11},{"older":11,"newer":12},{"older":12,"newer":13},{"older":13,"newer":14},{"older":14,"newer":15},{"older":15,"newer":16},{"older":16,"newer":17},{"older":17,"newer":18},{"older":18,"newer":19},{"older":19,"newer":20},{"older":20,"newer":21},{"older":21,"newer":22},{"older":22,"newer":23},{"older":23,"newer":24},{"older":24,"newer":25},{"older":25,"newer":26},{"older":26,"newer":27},{"older":27,"newer":28},{"older":28,"newer":29},{"older":29,"newer":30},{"older":30,"newer":31},{"older":31,"newer":32},{"older":32,"newer":33},{"older":33,"newer":34},{"older":34,"newer":35},{"older":35,"newer":36},{"older":36,"newer":37},{"older":37,"newer":38},{"older":38,"newer":39},{"older":39,"newer":40},{"older":40,"newer":41},{"older":41,"newer":42},{"older":42,"newer":43},{"older":43,"newer":44},{"older":44,"newer":45},{"older":45,"newer":46},{"older":46,"newer":47},{"older":47,"newer":48},{"older":48,"newer":49},{"older":49,"newer":50},{"older":50,"newer":51},{"older":51,"newer":52},{"older":53,"newer":54},{"older":54,"newer":55},{"older":55,"newer":56},{"older":56,"newer":57},{"older":57,"newer":58},{"older":58,"newer":59},{"older":59,"newer":60},{"older":60,"newer":61},{"older":61,"newer":62},{"older":62,"newer":63},{"older":63,"newer":64},{"older":64,"newer":65},{"older":65,"newer":66},{"older":66,"newer":67},{"older":67,"newer":68},{"older":68,"newer":69},{"older":69,"newer":70},{"older":70,"newer":71},{"older":71,"newer":72},{"older":72,"newer":73},{"older":73,"newer":74},{"older":74,"newer":75},{"older":14,"newer":75},{"older":75,"newer":76},{"older":76,"newer":77},{"older":77,"newer":78},{"older":78,"newer":79},{"older":79,"newer":80},{"older":80,"newer":81},{"older":81,"newer":82},{"older":82,"newer":83},{"older":83,"newer":84},{"older":84,"newer":85},{"older":85,"newer":86},{"older":86,"newer":87},{"older":87,"newer":88},{"older":88,"newer":89},{"older":89,"newer":90},{"older":90,"newer":91},{"older":91,"newer":92},{"older":92,"newer":93},{"older":93,"newer":94},{"older":94,"newer":95},{"older":26,"newer":95},{"older":95,"newer":96},{"older":96,"newer":97},{"older":97,"newer":98},{"older":98,"newer":99},{"older":99,"newer":100},{"older":100,"newer":101},{"older":101,"newer":102},{"older":102,"newer":103},{"older":103,"newer":104},{"older":104,"newer":105},{"older":105,"newer":106},{"older":106,"newer":107},{"older":107,"newer":108},{"older":108,"newer":109},{"older":109,"newer":110},{"older":110,"newer":111},{"older":111,"newer":112},{"older":112,"newer":113},{"older":113,"newer":114},{"older":114,"newer":115},{"older":38,"newer":115},{"older":115,"newer":116},{"older":116,"newer":117},{"older":117,"newer":118},{"older":118,"newer":119},{"older":119,"newer":120},{"older":120,"newer":121},{"older":121,"newer":122},{"older":122,"newer":123},{"older":123,"newer":124},{"older":124,"newer":125},{"older":125,"newer":126},{"older":126,"newer":127},{"older":127,"newer":128},{"older":128,"newer":129},{"older":129,"newer":130},{"older":130,"newer":131},{"older":131,"newer":132},{"older":132,"newer":133},{"older":134,"newer":135},{"older":135,"newer":136},{"older":136,"newer":137},{"older":137,"newer":138},{"older":138,"newer":139},{"older":139,"newer":140},{"older":140,"newer":141},{"older":141,"newer":142},{"older":142,"newer":143},{"older":143,"newer":144},{"older":144,"newer":145},{"older":145,"newer":146},{"older":146,"newer":147},{"older":147,"newer":148},{"older":148,"newer":149},{"older":149,"newer":150},{"older":150,"newer":151},{"older":151,"newer":152},{"older":152,"newer":153},{"older":153,"newer":154},{"older":154,"newer":155},{"older":155,"newer":156},{"older":156,"newer":157},{"older":157,"newer":158},{"older":158,"newer":159},{"older":159,"newer":160},{"older":160,"newer":161},{"older":161,"newer":162},{"older":162,"newer":163},{"older":163,"newer":164},{"older":164,"newer":165},{"older":18,"newer":165},{"older":166,"newer":167},{"older":167,"newer":168},{"older":168,"newer":169},{"older":169,"newer":170},{"older":170,"newer":171},{"older":171,"newer":172},{"older":172,"newer":173},{"older":173,"newer":174},{"older":174,"newer":175},{"older":175,"newer":176},{"older":176,"newer":177},{"older":177,"newer":178},{"older":178,"newer":179},{"older":179,"newer":180},{"older":180,"newer":181},{"older":181,"newer":182},{"older":182,"newer":183},{"older":183,"newer":184},{"older":184,"newer":185},{"older":185,"newer":186},{"older":186,"newer":187},{"older":187,"newer":188},{"older":188,"newer":189},{"older":189,"newer":190},{"older":190,"newer":191},{"older":191,"newer":192},{"older":192,"newer":193},{"older":193,"newer":194},{"older":194,"newer":195},{"older":195,"newer":196},{"older":196,"newer":197},{"older":34,"newer":197}],"lifelines":[{"previous":0,"join":0,"steps":0},{"previous":0,"join":0,"steps":1},{"previous":1,"join":1,"steps":2},{"previous":2,"join":2,"steps":3},{"previous":3,"join":3,"steps":4},{"previous":4,"join":4,"steps":5},{"previous":5,"join":5,"steps":6},{"previous":6,"join":6,"steps":7},{"previous":7,"join":7,"steps":8},{"previous":8,"join":8,"steps":9},{"previous":9,"join":9,"steps":10},{"previous":10,"join":10,"steps":11},{"previous":11,"join":11,"steps":12},{"previous":12,"join":12,"steps":13},{"previous":13,"join":13,"steps":14},{"previous":14,"join":14,"steps":15},{"previous":15,"join":15,"steps":16},{"previous":16,"join":16,"steps":17},{"previous":17,"join":17,"steps":18},{"previous":18,"join":18,"steps":19},{"previous":19,"join":19,"steps":20},{"previous":20,"join":20,"steps":21},{"previous":21,"join":21,"steps":22},{"previous":22,"join":22,"steps":23},{"previous":23,"join":23,"steps":24},{"previous":24,"join":24,"steps":25},{"previous":25,"join":25,"steps":26},{"previous":26,"join":26,"steps":27},{"previous":27,"join":27,"steps":28},{"previous":28,"join":28,"steps":29},{"previous":29,"join":29,"steps":30},{"previous":30,"join":30,"steps":31},{"previous":31,"join":31,"steps":32},{"previous":32,"join":32,"steps":33},{"previous":33,"join":33,"steps":34},{"previous":34,"join":34,"steps":35},{"previous":35,"join":35,"steps":36},{"previous":36,"join":36,"steps":37},{"previous":37,"join":37,"steps":38},{"previous":38,"join":38,"steps":39},{"previous":39,"join":39,"steps":40},{"previous":40,"join":40,"steps":41},{"previous":41,"join":41,"steps":42},{"previous":42,"join":42,"steps":43},{"previous":43,"join":43,"steps":44},{"previous":44,"join":44,"steps":45},{"previous":45,"join":45,"steps":46},{"previous":46,"join":46,"steps":47},{"previous":47,"join":47,"steps":48},{"previous":48,"join":48,"steps":49},{"previous":49,"join":49,"steps":50},{"previous":50,"join":50,"steps":51},{"previous":51,"join":51,"steps":52},{"previous":0,"join":0,"steps":0},{"previous":53,"join":52,"steps":1},{"previous":54,"join":53,"steps":2},{"previous":55,"join":54,"steps":3},{"previous":56,"join":55,"steps":4},{"previous":57,"join":56,"steps":5},{"previous":58,"join":57,"steps":6},{"previous":59,"join":58,"steps":7},{"previous":60,"join":59,"steps":8},{"previous":61,"join":60,"steps":9},{"previous":62,"join":61,"steps":10},{"previous":63,"join":62,"steps":11},{"previous":64,"join":63,"steps":12},{"previous":65,"join":64,"steps":13},{"previous":66,"join":65,"steps":14},{"previous":67,"join":66,"steps":15},{"previous":68,"join":67,"steps":16},{"previous":69,"join":68,"steps":17},{"previous":70,"join":69,"steps":18},{"previous":71,"join":70,"steps":19},{"previous":72,"join":71,"steps":20},{"previous":73,"join":72,"steps":21},{"previous":74,"join":73,"steps":22},{"previous":75,"join":75,"steps":23},{"previous":76,"join":76,"steps":24},{"previous":77,"join":77,"steps":25},{"previous":78,"join":78,"steps":26},{"previous":79,"join":79,"steps":27},{"previous":80,"join":80,"steps":28},{"previous":81,"join":81,"steps":29},{"previous":82,"join":82,"steps":30},{"previous":83,"join":83,"steps":31},{"previous":84,"join":84,"steps":32},{"previous":85,"join":85,"steps":33},{"previous":86,"join":86,"steps":34},{"previous":87,"join":87,"steps":35},{"previous":88,"join":88,"steps":36},{"previous":89,"join":89,"steps":37},{"previous":90,"join":90,"steps":38},{"previous":91,"join":91,"steps":39},{"previous":92,"join":92,"steps":40},{"previous":93,"join":93,"steps":41},{"previous":94,"join":94,"steps":42},{"previous":95,"join":96,"steps":43},{"previous":96,"join":97,"steps":44},{"previous":97,"join":98,"steps":45},{"previous":98,"join":99,"steps":46},{"previous":99,"join":100,"steps":47},{"previous":100,"join":101,"steps":48},{"previous":101,"join":102,"steps":49},{"previous":102,"join":103,"steps":50},{"previous":103,"join":104,"steps":51},{"previous":104,"join":105,"steps":52},{"previous":105,"join":106,"steps":53},{"previous":106,"join":107,"steps":54},{"previous":107,"join":108,"steps":55},{"previous":108,"join":109,"steps":56},{"previous":109,"join":110,"steps":57},{"previous":110,"join":111,"steps":58},{"previous":111,"join":112,"steps":59},{"previous":112,"join":113,"steps":60},{"previous":113,"join":114,"steps":61},{"previous":114,"join":115,"steps":62},{"previous":115,"join":117,"steps":63},{"previous":116,"join":118,"steps":64},{"previous":117,"join":119,"steps":65},{"previous":118,"join":120,"steps":66},{"previous":119,"join":121,"steps":67},{"previous":120,"join":122,"steps":68},{"previous":121,"join":123,"steps":69},{"previous":122,"join":124,"steps":70},{"previous":123,"join":125,"steps":71},{"previous":124,"join":126,"steps":72},{"previous":125,"join":127,"steps":73},{"previous":126,"join":128,"steps":74},{"previous":127,"join":129,"steps":75},{"previous":128,"join":130,"steps":76},{"previous":129,"join":131,"steps":77},{"previous":130,"join":132,"steps":78},{"previous":131,"join":133,"steps":79},{"previous":132,"join":134,"steps":80},{"previous":0,"join":0,"steps":0},{"previous":134,"join":135,"steps":1},{"previous":135,"join":136,"steps":2},{"previous":136,"join":137,"steps":3},{"previous":137,"join":138,"steps":4},{"previous":138,"join":139,"steps":5},{"previous":139,"join":140,"steps":6},{"previous":140,"join":141,"steps":7},{"previous":141,"join":142,"steps":8},{"previous":142,"join":143,"steps":9},{"previous":143,"join":144,"steps":10},{"previous":144,"join":145,"steps":11},{"previous":145,"join":146,"steps":12},{"previous":146,"join":147,"steps":13},{"previous":147,"join":148,"steps":14},{"previous":148,"join":149,"steps":15},{"previous":149,"join":150,"steps":16},{"previous":150,"join":151,"steps":17},{"previous":151,"join":152,"steps":18},{"previous":152,"join":153,"steps":19},{"previous":153,"join":154,"steps":20},{"previous":154,"join":155,"steps":21},{"previous":155,"join":156,"steps":22},{"previous":156,"join":157,"steps":23},{"previous":157,"join":158,"steps":24},{"previous":158,"join":159,"steps":25},{"previous":159,"join":160,"steps":26},{"previous":160,"join":161,"steps":27},{"previous":161,"join":162,"steps":28},{"previous":162,"join":163,"steps":29},{"previous":163,"join":164,"steps":30},{"previous":164,"join":165,"steps":31},{"previous":0,"join":0,"steps":0},{"previous":166,"join":167,"steps":1},{"previous":167,"join":168,"steps":2},{"previous":168,"join":169,"steps":3},{"previous":169,"join":170,"steps":4},{"previous":170,"join":171,"steps":5},{"previous":171,"join":172,"steps":6},{"previous":172,"join":173,"steps":7},{"previous":173,"join":174,"steps":8},{"previous":174,"join":175,"steps":9},{"previous":175,"join":176,"steps":10},{"previous":176,"join":177,"steps":11},{"previous":177,"join":178,"steps":12},{"previous":178,"join":179,"steps":13},{"previous":179,"join":180,"steps":14},{"previous":180,"join":181,"steps":15},{"previous":181,"join":182,"steps":16},{"previous":182,"join":183,"steps":17},{"previous":183,"join":184,"steps":18},{"previous":184,"join":185,"steps":19},{"previous":185,"join":186,"steps":20},{"previous":186,"join":187,"steps":21},{"previous":187,"join":188,"steps":22},{"previous":188,"join":189,"steps":23},{"previous":189,"join":190,"steps":24},{"previous":190,"join":191,"steps":25},{"previous":191,"join":192,"steps":26},{"previous":192,"join":193,"steps":27},{"previous":193,"join":194,"steps":28},{"previous":194,"join":195,"steps":29},{"previous":195,"join":196,"steps":30},{"previous":196,"join":197,"steps":31}]},"years_passed":49,"crossing_years":[]}