{"stet_version":2,"title":"Example winter order","items":[{"id":1,"name":"Thermal blanket","price":7.50,"per_person":1.00,"per_child":0.00,"per_home":1.00},{"id":2,"name":"Mattress","price":14.00,"per_person":0.50,"per_child":0.00,"per_home":0.00},{"id":3,"name":"Child's coat","price":11.00,"per_person":0.00,"per_child":1.00,"per_home":0.00},{"id":4,"name":"Wool socks","price":1.25,"per_person":2.00,"per_child":0.00,"per_home":0.00},{"id":5,"name":"Gas heater","price":48.00,"per_person":0.00,"per_child":0.00,"per_home":1.00},{"id":6,"name":"Gas refill","price":7.00,"per_person":0.25,"per_child":0.00,"per_home":2.00},{"id":7,"name":"Plastic sheet","price":6.50,"per_person":0.00,"per_child":0.00,"per_home":1.00}],"kits":[{"id":1,"name":"Small kit","kind":"standard","packing":3.00,"contents":[[1,4],[2,1],[4,4],[5,1],[6,3],[7,1]]},{"id":2,"name":"Family kit","kind":"standard","packing":4.00,"contents":[[1,6],[2,2],[3,2],[4,8],[5,1],[6,3],[7,1]]},{"id":3,"name":"Large kit","kind":"standard","packing":5.50,"contents":[[1,9],[2,4],[3,4],[4,16],[5,1],[6,4],[7,1]]},{"id":4,"name":"Bed pack","kind":"top_up","packing":1.50,"contents":[[1,2],[2,1],[4,2]]},{"id":5,"name":"Child pack","kind":"top_up","packing":0.75,"contents":[[3,1],[4,2]]},{"id":6,"name":"Fuel pack","kind":"top_up","packing":0.50,"contents":[[6,1]]}],"sites":[{"id":1,"name":"Zaatari camp","households":[[{"adults":1,"children":0},46],[{"adults":1,"children":1},22],[{"adults":1,"children":2},31],[{"adults":1,"children":3},27],[{"adults":1,"children":4},14],[{"adults":2,"children":0},58],[{"adults":2,"children":1},64],[{"adults":2,"children":2},102],[{"adults":2,"children":3},126],[{"adults":2,"children":4},108],[{"adults":2,"children":5},71],[{"adults":2,"children":6},38],[{"adults":2,"children":7},16],[{"adults":3,"children":1},12],[{"adults":3,"children":3},29],[{"adults":3,"children":5},21],[{"adults":4,"children":4},17],[{"adults":4,"children":6},11],[{"adults":4,"children":8},5]]},{"id":2,"name":"Azraq camp","households":[[{"adults":1,"children":0},33],[{"adults":1,"children":1},14],[{"adults":1,"children":2},19],[{"adults":1,"children":3},21],[{"adults":1,"children":4},9],[{"adults":2,"children":0},31],[{"adults":2,"children":1},40],[{"adults":2,"children":2},66],[{"adults":2,"children":3},79],[{"adults":2,"children":4},70],[{"adults":2,"children":5},44],[{"adults":2,"children":6},23],[{"adults":2,"children":7},8],[{"adults":3,"children":1},6],[{"adults":3,"children":3},15],[{"adults":3,"children":5},12],[{"adults":4,"children":4},8],[{"adults":4,"children":6},4],[{"adults":4,"children":8},2]]},{"id":3,"name":"Mafraq","households":[[{"adults":1,"children":0},18],[{"adults":1,"children":1},9],[{"adults":1,"children":2},13],[{"adults":1,"children":3},8],[{"adults":2,"children":0},24],[{"adults":2,"children":1},27],[{"adults":2,"children":2},41],[{"adults":2,"children":3},45],[{"adults":2,"children":4},33],[{"adults":2,"children":5},19],[{"adults":2,"children":6},7],[{"adults":3,"children":1},7],[{"adults":3,"children":3},11]]},{"id":4,"name":"East Amman","households":[[{"adults":1,"children":0},52],[{"adults":1,"children":1},17],[{"adults":1,"children":2},15],[{"adults":1,"children":3},6],[{"adults":2,"children":0},39],[{"adults":2,"children":1},35],[{"adults":2,"children":2},44],[{"adults":2,"children":3},31],[{"adults":2,"children":4},18],[{"adults":2,"children":5},6],[{"adults":3,"children":1},9],[{"adults":3,"children":3},5]]}],"budget":380000.00}