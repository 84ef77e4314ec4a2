{"title":"Kajla floodplain (a made-up example)","plain":{"waters":[[1,{"name":"Kajla River","kind":{"river":"north_south"},"at":{"x":85,"y":300}}],[2,{"name":"Shapla Beel","kind":{"wetland":120.00},"at":{"x":345,"y":115}}],[3,{"name":"Kalmi Beel","kind":{"wetland":85.00},"at":{"x":600,"y":80}}],[4,{"name":"Hijal Beel","kind":{"wetland":210.00},"at":{"x":870,"y":135}}],[5,{"name":"Tin Mohona","kind":"junction","at":{"x":350,"y":320}}],[6,{"name":"Boalia Beel","kind":{"wetland":160.00},"at":{"x":590,"y":285}}],[7,{"name":"Dhalia Beel","kind":{"wetland":140.00},"at":{"x":860,"y":385}}],[8,{"name":"Nali Beel","kind":{"wetland":60.00},"at":{"x":385,"y":490}}],[9,{"name":"Chhoto Beel","kind":{"wetland":35.00},"at":{"x":630,"y":495}}]],"channels":[[1,{"name":"Boro Khal","from":1,"to":2,"passable_at":3.80,"has_gate":false,"gate_open":[],"has_gate_set_aside":false}],[2,{"name":"Jele Khal","from":1,"to":2,"passable_at":6.00,"has_gate":false,"gate_open":[],"has_gate_set_aside":false}],[3,{"name":"Kalmi Khal","from":2,"to":3,"passable_at":5.20,"has_gate":false,"gate_open":[],"has_gate_set_aside":false}],[4,{"name":"Mora Khal","from":3,"to":4,"passable_at":7.40,"has_gate":false,"gate_open":[],"has_gate_set_aside":false}],[5,{"name":"Bazar Khal","from":1,"to":5,"passable_at":3.50,"has_gate":true,"gate_open":[{"first":10,"last":21},{"first":44,"last":50}],"has_gate_set_aside":false}],[6,{"name":"Boalia Khal","from":5,"to":6,"passable_at":4.40,"has_gate":false,"gate_open":[],"has_gate_set_aside":false}],[7,{"name":"Bhanga Khal","from":6,"to":7,"passable_at":7.90,"has_gate":false,"gate_open":[],"has_gate_set_aside":false}],[8,{"name":"Dakkhin Khal","from":1,"to":8,"passable_at":4.60,"has_gate":false,"gate_open":[],"has_gate_set_aside":true}],[9,{"name":"Nali Khal","from":8,"to":9,"passable_at":6.00,"has_gate":false,"gate_open":[],"has_gate_set_aside":false}]],"levels":[3.00,2.90,2.80,2.70,2.60,2.50,2.40,2.40,2.30,2.30,2.30,2.40,2.50,2.60,2.80,3.00,3.20,3.50,3.80,4.10,4.50,4.90,5.40,5.90,6.40,6.90,7.30,7.70,8.00,8.20,8.30,8.20,8.30,8.50,8.40,8.20,7.90,7.60,7.20,6.80,6.30,5.80,5.30,4.90,4.50,4.20,3.90,3.70,3.50,3.30,3.20,3.10]},"fish":[[1,{"name":"Boal","spawning":{"first":23,"last":30},"growing_weeks":12,"returning":{"first":40,"last":48}}],[2,{"name":"Tengra","spawning":{"first":20,"last":28},"growing_weeks":10,"returning":{"first":38,"last":47}}],[3,{"name":"Puti","spawning":{"first":16,"last":24},"growing_weeks":8,"returning":{"first":36,"last":46}}]],"proposals":[[1,{"channel":4,"work":{"dig":5.80},"is_ticked":false,"is_promised":false}],[2,{"channel":5,"work":{"open_gate":[{"first":23,"last":25}]},"is_ticked":false,"is_promised":false}],[3,{"channel":7,"work":{"dig":5.50},"is_ticked":false,"is_promised":false}],[4,{"channel":8,"work":{"open_gate":[{"first":41,"last":43}]},"is_ticked":false,"is_promised":false}]],"forbids_traps":false}