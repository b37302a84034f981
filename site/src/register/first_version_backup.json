{"records":{"programs":[[1,{"name":"Draw","editions":[{"id":2,"name":"2020"},{"id":1,"name":"2024"}]}]],"people":[[2,{"name":"Ann","team":"Design"}],[3,{"name":"Bo","team":"Sales"}]],"computers":[[4,{"name":"Ann-desk","user":2}],[5,{"name":"Ann-laptop","user":2}],[6,{"name":"Bo-desk","user":3}],[7,{"name":"Lobby"}]],"purchases":[[8,{"name":"Named","software":{"program":1,"edition":1},"basis":"per_person","seats":1,"covers_older":true,"notes":""}],[9,{"name":"Flex","software":{"program":1,"edition":1},"basis":"per_machine","seats":1,"covers_older":true,"notes":""}],[10,{"name":"Old","software":{"program":1,"edition":2},"basis":"per_machine","seats":1,"covers_older":false,"notes":""}]],"installations":[[11,{"computer":4,"software":{"program":1,"edition":2}}],[12,{"computer":5,"software":{"program":1,"edition":1}}],[13,{"computer":6,"software":{"program":1,"edition":1}}],[14,{"computer":7,"software":{"program":1,"edition":2}}]],"pins":[[14,9]],"views":[],"last_id":14,"is_sample":false},"assignments":[[11,8],[12,8],[14,9]],"doubts":[]}
