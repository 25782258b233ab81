{"layout":{"land":"cliff","digs":[{"cell":{"column":3,"row":2},"source":{"column":2,"row":2}},{"cell":{"column":3,"row":3},"source":{"column":3,"row":2}},{"cell":{"column":4,"row":3},"source":{"column":3,"row":3}},{"cell":{"column":3,"row":4},"source":{"column":3,"row":3}},{"cell":{"column":5,"row":3},"source":{"column":4,"row":3}},{"cell":{"column":3,"row":5},"source":{"column":3,"row":4}},{"cell":{"column":3,"row":6},"source":{"column":3,"row":5}},{"cell":{"column":4,"row":6},"source":{"column":3,"row":6}},{"cell":{"column":5,"row":6},"source":{"column":4,"row":6}},{"cell":{"column":4,"row":7},"source":{"column":4,"row":6}},{"cell":{"column":6,"row":6},"source":{"column":5,"row":6}},{"cell":{"column":4,"row":8},"source":{"column":4,"row":7}},{"cell":{"column":7,"row":6},"source":{"column":6,"row":6}},{"cell":{"column":4,"row":9},"source":{"column":4,"row":8}},{"cell":{"column":8,"row":6},"source":{"column":7,"row":6}},{"cell":{"column":3,"row":9},"source":{"column":4,"row":9}},{"cell":{"column":5,"row":9},"source":{"column":4,"row":9}},{"cell":{"column":9,"row":6},"source":{"column":8,"row":6}},{"cell":{"column":2,"row":9},"source":{"column":3,"row":9}},{"cell":{"column":6,"row":9},"source":{"column":5,"row":9}},{"cell":{"column":7,"row":9},"source":{"column":6,"row":9}},{"cell":{"column":8,"row":9},"source":{"column":7,"row":9}},{"cell":{"column":9,"row":9},"source":{"column":8,"row":9}}],"plots":[{"cell":{"column":5,"row":2},"crop":"barley","family":"amrani","palms":2},{"cell":{"column":2,"row":5},"crop":"melons","family":"bakkar","palms":2},{"cell":{"column":2,"row":4},"crop":"roses","family":"bakkar","palms":2},{"cell":{"column":2,"row":3},"crop":"barley","family":"chaoui","palms":2},{"cell":{"column":4,"row":4},"crop":"barley","family":"chaoui","palms":2},{"cell":{"column":5,"row":4},"crop":"barley","family":"amrani","palms":2},{"cell":{"column":4,"row":5},"crop":"melons","family":"bakkar","palms":2},{"cell":{"column":5,"row":5},"crop":"melons","family":"filali","palms":2},{"cell":{"column":6,"row":5},"crop":"melons","family":"daoudi","palms":2},{"cell":{"column":7,"row":5},"crop":"melons","family":"daoudi","palms":2},{"cell":{"column":8,"row":5},"crop":"melons","family":"daoudi","palms":2},{"cell":{"column":2,"row":6},"crop":"barley","family":"bakkar","palms":2},{"cell":{"column":6,"row":7},"crop":"barley","family":"filali","palms":2},{"cell":{"column":7,"row":7},"crop":"melons","family":"essafi","palms":2},{"cell":{"column":8,"row":7},"crop":"roses","family":"essafi","palms":2},{"cell":{"column":9,"row":7},"crop":"barley","family":"essafi","palms":2},{"cell":{"column":6,"row":8},"crop":"barley","family":"filali","palms":2},{"cell":{"column":7,"row":8},"crop":"melons","family":"filali","palms":2},{"cell":{"column":8,"row":8},"crop":"roses","family":"essafi","palms":2},{"cell":{"column":9,"row":8},"crop":"roses","family":"daoudi","palms":2},{"cell":{"column":1,"row":9},"crop":"barley","family":"ghali","palms":2},{"cell":{"column":2,"row":10},"crop":"barley","family":"ghali","palms":2},{"cell":{"column":3,"row":10},"crop":"roses","family":"ghali","palms":2},{"cell":{"column":4,"row":10},"crop":"barley","family":"ghali","palms":2},{"cell":{"column":5,"row":10},"crop":"barley","family":"haddou","palms":2},{"cell":{"column":6,"row":10},"crop":"barley","family":"haddou","palms":2},{"cell":{"column":7,"row":10},"crop":"barley","family":"haddou","palms":2},{"cell":{"column":8,"row":10},"crop":"barley","family":"haddou","palms":2}],"houses":[{"cell":{"column":5,"row":1},"family":"amrani"},{"cell":{"column":1,"row":5},"family":"bakkar"},{"cell":{"column":1,"row":4},"family":"chaoui"},{"cell":{"column":9,"row":5},"family":"daoudi"},{"cell":{"column":10,"row":7},"family":"essafi"},{"cell":{"column":5,"row":8},"family":"filali"},{"cell":{"column":1,"row":10},"family":"ghali"},{"cell":{"column":6,"row":11},"family":"haddou"}]},"line":[{"column":1,"row":9},{"column":2,"row":10},{"column":3,"row":10},{"column":5,"row":10},{"column":6,"row":10},{"column":7,"row":10},{"column":8,"row":10},{"column":5,"row":2},{"column":2,"row":5},{"column":2,"row":4},{"column":2,"row":3},{"column":4,"row":4},{"column":5,"row":4},{"column":4,"row":5},{"column":5,"row":5},{"column":6,"row":5},{"column":7,"row":5},{"column":8,"row":5},{"column":2,"row":6},{"column":6,"row":7},{"column":7,"row":7},{"column":8,"row":7},{"column":6,"row":8},{"column":9,"row":7},{"column":7,"row":8},{"column":8,"row":8},{"column":9,"row":8},{"column":4,"row":10}],"owed":[{"column":1,"row":9},{"column":2,"row":10},{"column":3,"row":10},{"column":5,"row":10},{"column":6,"row":10},{"column":7,"row":10},{"column":8,"row":10}],"day":40,"baskets":284,"goals_met":5}
