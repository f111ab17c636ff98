{"style":{"grid":{"columns":4,"rows":4},"strokes":[["down","down"],["right","right"],["down"],["right"],["right","down","down"],["down","down","right"],["down","right","up"]],"habits":[],"min_distance":5,"mirrors":["left_right"],"motif_count":5,"direction":"left_to_right"},"motifs":[[{"start":{"x":1,"y":1},"moves":["down","down"]},{"start":{"x":1,"y":1},"moves":["right","down","down"]}],[{"start":{"x":1,"y":0},"moves":["down","right","up"]},{"start":{"x":1,"y":1},"moves":["down","right","up"]}],[{"start":{"x":2,"y":0},"moves":["right","down","down"]},{"start":{"x":1,"y":0},"moves":["right","down","down"]}],[{"start":{"x":2,"y":0},"moves":["down","right","up"]},{"start":{"x":2,"y":1},"moves":["down","down","right"]}],[{"start":{"x":0,"y":1},"moves":["right","right"]},{"start":{"x":2,"y":1},"moves":["down","right","up"]}]],"characters":[{"symbol":{"name":"e","frequency":12.7},"strokes":[{"start":{"x":0,"y":0},"moves":["down","down"]},{"start":{"x":0,"y":0},"moves":["right","down","down"]}]},{"symbol":{"name":"t","frequency":9.1},"strokes":[{"start":{"x":0,"y":0},"moves":["right","right"]},{"start":{"x":2,"y":0},"moves":["down","right","up"]}]},{"symbol":{"name":"a","frequency":8.2},"strokes":[{"start":{"x":0,"y":0},"moves":["down","right","up"]},{"start":{"x":0,"y":1},"moves":["down","down","right"]}]},{"symbol":{"name":"o","frequency":7.5},"strokes":[{"start":{"x":0,"y":0},"moves":["down","right","up"]},{"start":{"x":0,"y":1},"moves":["down","right","up"]},{"start":{"x":1,"y":2},"moves":["down","right","up"]}]},{"symbol":{"name":"i","frequency":7},"strokes":[{"start":{"x":0,"y":0},"moves":["down"]},{"start":{"x":0,"y":1},"moves":["down","right","up"]},{"start":{"x":0,"y":2},"moves":["down","right","up"]},{"start":{"x":1,"y":3},"moves":["right","right"]}]},{"symbol":{"name":"n","frequency":6.7},"strokes":[{"start":{"x":0,"y":1},"moves":["right","down","down"]},{"start":{"x":1,"y":1},"moves":["right","down","down"]},{"start":{"x":2,"y":0},"moves":["down","right","up"]},{"start":{"x":2,"y":0},"moves":["right"]}]},{"symbol":{"name":"s","frequency":6.3},"strokes":[{"start":{"x":0,"y":2},"moves":["right","right"]},{"start":{"x":2,"y":0},"moves":["down","down"]},{"start":{"x":2,"y":2},"moves":["down","right","up"]},{"start":{"x":2,"y":0},"moves":["right","down","down"]}]},{"symbol":{"name":"h","frequency":6.1},"strokes":[{"start":{"x":0,"y":1},"moves":["right","right"]},{"start":{"x":2,"y":1},"moves":["down","right","up"]},{"start":{"x":0,"y":1},"moves":["down"]},{"start":{"x":1,"y":1},"moves":["down","down"]},{"start":{"x":2,"y":1},"moves":["right"]},{"start":{"x":3,"y":0},"moves":["down"]}]},{"symbol":{"name":"r","frequency":6},"strokes":[{"start":{"x":0,"y":0},"moves":["down"]},{"start":{"x":0,"y":1},"moves":["down","right","up"]},{"start":{"x":1,"y":1},"moves":["right","down","down"]},{"start":{"x":0,"y":2},"moves":["down","right","up"]}]},{"symbol":{"name":"d","frequency":4.3},"strokes":[{"start":{"x":0,"y":0},"moves":["right","down","down"]},{"start":{"x":0,"y":2},"moves":["down","right","up"]},{"start":{"x":0,"y":2},"moves":["right"]},{"start":{"x":1,"y":0},"moves":["right","down","down"]}]},{"symbol":{"name":"l","frequency":4},"strokes":[{"start":{"x":0,"y":0},"moves":["right","down","down"]},{"start":{"x":1,"y":2},"moves":["down"]},{"start":{"x":0,"y":0},"moves":["down","down"]},{"start":{"x":1,"y":0},"moves":["right","down","down"]},{"start":{"x":2,"y":0},"moves":["right"]}]},{"symbol":{"name":"c","frequency":2.8},"strokes":[{"start":{"x":0,"y":2},"moves":["right","right"]},{"start":{"x":2,"y":2},"moves":["down","right","up"]},{"start":{"x":0,"y":3},"moves":["right","right"]},{"start":{"x":1,"y":0},"moves":["right","down","down"]}]},{"symbol":{"name":"u","frequency":2.8},"strokes":[{"start":{"x":0,"y":0},"moves":["right","down","down"]},{"start":{"x":1,"y":1},"moves":["right","down","down"]},{"start":{"x":1,"y":3},"moves":["right","right"]},{"start":{"x":2,"y":1},"moves":["right","down","down"]}]},{"symbol":{"name":"m","frequency":2.4},"strokes":[{"start":{"x":0,"y":0},"moves":["down","right","up"]},{"start":{"x":0,"y":0},"moves":["right","right"]},{"start":{"x":2,"y":0},"moves":["down","right","up"]},{"start":{"x":0,"y":1},"moves":["down","down","right"]}]},{"symbol":{"name":"w","frequency":2.4},"strokes":[{"start":{"x":0,"y":0},"moves":["down","down","right"]},{"start":{"x":1,"y":0},"moves":["down","down"]},{"start":{"x":1,"y":0},"moves":["right","down","down"]},{"start":{"x":2,"y":2},"moves":["down","right","up"]}]},{"symbol":{"name":"f","frequency":2.2},"strokes":[{"start":{"x":0,"y":0},"moves":["down","right","up"]},{"start":{"x":0,"y":1},"moves":["down","down","right"]},{"start":{"x":1,"y":1},"moves":["down"]},{"start":{"x":1,"y":2},"moves":["right"]},{"start":{"x":2,"y":1},"moves":["down","down","right"]}]},{"symbol":{"name":"g","frequency":2},"strokes":[{"start":{"x":0,"y":0},"moves":["right","right"]},{"start":{"x":2,"y":0},"moves":["down","right","up"]},{"start":{"x":1,"y":1},"moves":["right"]},{"start":{"x":2,"y":1},"moves":["down","down","right"]},{"start":{"x":1,"y":1},"moves":["down","down"]}]},{"symbol":{"name":"y","frequency":2},"strokes":[{"start":{"x":0,"y":0},"moves":["down","right","up"]},{"start":{"x":0,"y":1},"moves":["down","down"]},{"start":{"x":1,"y":1},"moves":["down","down"]},{"start":{"x":1,"y":1},"moves":["right","down","down"]},{"start":{"x":2,"y":0},"moves":["down"]}]},{"symbol":{"name":"p","frequency":1.9},"strokes":[{"start":{"x":0,"y":0},"moves":["down","down","right"]},{"start":{"x":0,"y":0},"moves":["right","right"]},{"start":{"x":1,"y":0},"moves":["down","right","up"]},{"start":{"x":1,"y":1},"moves":["down","down","right"]}]},{"symbol":{"name":"b","frequency":1.5},"strokes":[{"start":{"x":0,"y":1},"moves":["right","right"]},{"start":{"x":2,"y":1},"moves":["down","right","up"]},{"start":{"x":2,"y":0},"moves":["down","right","up"]},{"start":{"x":2,"y":2},"moves":["down","right","up"]}]},{"symbol":{"name":"v","frequency":0.98},"strokes":[{"start":{"x":0,"y":0},"moves":["down","down","right"]},{"start":{"x":1,"y":2},"moves":["down","right","up"]},{"start":{"x":1,"y":1},"moves":["down","right","up"]},{"start":{"x":2,"y":0},"moves":["down"]},{"start":{"x":2,"y":0},"moves":["right"]}]},{"symbol":{"name":"k","frequency":0.77},"strokes":[{"start":{"x":0,"y":0},"moves":["down","right","up"]},{"start":{"x":0,"y":3},"moves":["right","right"]},{"start":{"x":1,"y":1},"moves":["right","down","down"]},{"start":{"x":2,"y":1},"moves":["right","down","down"]}]},{"symbol":{"name":"j","frequency":0.15},"strokes":[{"start":{"x":0,"y":0},"moves":["down","right","up"]},{"start":{"x":1,"y":0},"moves":["right","down","down"]},{"start":{"x":0,"y":1},"moves":["down","down","right"]},{"start":{"x":0,"y":2},"moves":["right"]},{"start":{"x":1,"y":2},"moves":["down"]}]},{"symbol":{"name":"x","frequency":0.15},"strokes":[{"start":{"x":0,"y":0},"moves":["down","down","right"]},{"start":{"x":0,"y":1},"moves":["right","right"]},{"start":{"x":2,"y":0},"moves":["down","down"]},{"start":{"x":2,"y":0},"moves":["right","down","down"]},{"start":{"x":3,"y":2},"moves":["down"]}]},{"symbol":{"name":"q","frequency":0.1},"strokes":[{"start":{"x":0,"y":1},"moves":["down","right","up"]},{"start":{"x":0,"y":1},"moves":["right","right"]},{"start":{"x":2,"y":1},"moves":["down","right","up"]},{"start":{"x":0,"y":2},"moves":["down","right","up"]},{"start":{"x":1,"y":0},"moves":["down"]}]},{"symbol":{"name":"z","frequency":0.07},"strokes":[{"start":{"x":0,"y":1},"moves":["down","down"]},{"start":{"x":0,"y":1},"moves":["right","down","down"]},{"start":{"x":1,"y":3},"moves":["right"]},{"start":{"x":1,"y":0},"moves":["down","right","up"]},{"start":{"x":2,"y":2},"moves":["down","right","up"]}]}],"shapes":[{"name":"A 1x2","kind":{"letter":1},"strokes":[{"start":{"x":0,"y":0},"moves":["down","down"]},{"start":{"x":0,"y":0},"moves":["right"]},{"start":{"x":0,"y":1},"moves":["right"]},{"start":{"x":1,"y":0},"moves":["down","down"]}]},{"name":"A 1x3","kind":{"letter":1},"strokes":[{"start":{"x":0,"y":0},"moves":["down","down","down"]},{"start":{"x":0,"y":0},"moves":["right"]},{"start":{"x":0,"y":1},"moves":["right"]},{"start":{"x":1,"y":0},"moves":["down","down","down"]}]},{"name":"A 1x3 #2","kind":{"letter":1},"strokes":[{"start":{"x":0,"y":0},"moves":["down","down","down"]},{"start":{"x":0,"y":0},"moves":["right"]},{"start":{"x":0,"y":2},"moves":["right"]},{"start":{"x":1,"y":0},"moves":["down","down","down"]}]},{"name":"A 2x2","kind":{"letter":1},"strokes":[{"start":{"x":0,"y":0},"moves":["down","down"]},{"start":{"x":0,"y":0},"moves":["right","right"]},{"start":{"x":0,"y":1},"moves":["right","right"]},{"start":{"x":2,"y":0},"moves":["down","down"]}]},{"name":"A 2x3","kind":{"letter":1},"strokes":[{"start":{"x":0,"y":0},"moves":["down","down","down"]},{"start":{"x":0,"y":0},"moves":["right","right"]},{"start":{"x":0,"y":1},"moves":["right","right"]},{"start":{"x":2,"y":0},"moves":["down","down","down"]}]},{"name":"A 2x3 #2","kind":{"letter":1},"strokes":[{"start":{"x":0,"y":0},"moves":["down","down","down"]},{"start":{"x":0,"y":0},"moves":["right","right"]},{"start":{"x":0,"y":2},"moves":["right","right"]},{"start":{"x":2,"y":0},"moves":["down","down","down"]}]},{"name":"C 1x2","kind":{"letter":1},"strokes":[{"start":{"x":0,"y":0},"moves":["down","down"]},{"start":{"x":0,"y":0},"moves":["right"]},{"start":{"x":0,"y":2},"moves":["right"]}]},{"name":"C 1x3","kind":{"letter":1},"strokes":[{"start":{"x":0,"y":0},"moves":["down","down","down"]},{"start":{"x":0,"y":0},"moves":["right"]},{"start":{"x":0,"y":3},"moves":["right"]}]},{"name":"C 2x2","kind":{"letter":1},"strokes":[{"start":{"x":0,"y":0},"moves":["down","down"]},{"start":{"x":0,"y":0},"moves":["right","right"]},{"start":{"x":0,"y":2},"moves":["right","right"]}]},{"name":"C 2x3","kind":{"letter":1},"strokes":[{"start":{"x":0,"y":0},"moves":["down","down","down"]},{"start":{"x":0,"y":0},"moves":["right","right"]},{"start":{"x":0,"y":3},"moves":["right","right"]}]},{"name":"E 1x2","kind":{"letter":1},"strokes":[{"start":{"x":0,"y":0},"moves":["down","down"]},{"start":{"x":0,"y":0},"moves":["right"]},{"start":{"x":0,"y":1},"moves":["right"]},{"start":{"x":0,"y":2},"moves":["right"]}]},{"name":"E 1x3","kind":{"letter":1},"strokes":[{"start":{"x":0,"y":0},"moves":["down","down","down"]},{"start":{"x":0,"y":0},"moves":["right"]},{"start":{"x":0,"y":1},"moves":["right"]},{"start":{"x":0,"y":3},"moves":["right"]}]},{"name":"E 1x3 #2","kind":{"letter":1},"strokes":[{"start":{"x":0,"y":0},"moves":["down","down","down"]},{"start":{"x":0,"y":0},"moves":["right"]},{"start":{"x":0,"y":2},"moves":["right"]},{"start":{"x":0,"y":3},"moves":["right"]}]},{"name":"E 2x2","kind":{"letter":1},"strokes":[{"start":{"x":0,"y":0},"moves":["down","down"]},{"start":{"x":0,"y":0},"moves":["right","right"]},{"start":{"x":0,"y":1},"moves":["right","right"]},{"start":{"x":0,"y":2},"moves":["right","right"]}]},{"name":"E 2x3","kind":{"letter":1},"strokes":[{"start":{"x":0,"y":0},"moves":["down","down","down"]},{"start":{"x":0,"y":0},"moves":["right","right"]},{"start":{"x":0,"y":1},"moves":["right","right"]},{"start":{"x":0,"y":3},"moves":["right","right"]}]},{"name":"E 2x3 #2","kind":{"letter":1},"strokes":[{"start":{"x":0,"y":0},"moves":["down","down","down"]},{"start":{"x":0,"y":0},"moves":["right","right"]},{"start":{"x":0,"y":2},"moves":["right","right"]},{"start":{"x":0,"y":3},"moves":["right","right"]}]},{"name":"F 1x2","kind":{"letter":1},"strokes":[{"start":{"x":0,"y":0},"moves":["down","down"]},{"start":{"x":0,"y":0},"moves":["right"]},{"start":{"x":0,"y":1},"moves":["right"]}]},{"name":"F 1x3","kind":{"letter":1},"strokes":[{"start":{"x":0,"y":0},"moves":["down","down","down"]},{"start":{"x":0,"y":0},"moves":["right"]},{"start":{"x":0,"y":1},"moves":["right"]}]},{"name":"F 1x3 #2","kind":{"letter":1},"strokes":[{"start":{"x":0,"y":0},"moves":["down","down","down"]},{"start":{"x":0,"y":0},"moves":["right"]},{"start":{"x":0,"y":2},"moves":["right"]}]},{"name":"F 2x2","kind":{"letter":1},"strokes":[{"start":{"x":0,"y":0},"moves":["down","down"]},{"start":{"x":0,"y":0},"moves":["right","right"]},{"start":{"x":0,"y":1},"moves":["right","right"]}]},{"name":"F 2x3","kind":{"letter":1},"strokes":[{"start":{"x":0,"y":0},"moves":["down","down","down"]},{"start":{"x":0,"y":0},"moves":["right","right"]},{"start":{"x":0,"y":1},"moves":["right","right"]}]},{"name":"F 2x3 #2","kind":{"letter":1},"strokes":[{"start":{"x":0,"y":0},"moves":["down","down","down"]},{"start":{"x":0,"y":0},"moves":["right","right"]},{"start":{"x":0,"y":2},"moves":["right","right"]}]},{"name":"G 1x2","kind":{"letter":1},"strokes":[{"start":{"x":0,"y":0},"moves":["down","down"]},{"start":{"x":0,"y":0},"moves":["right"]},{"start":{"x":0,"y":2},"moves":["right"]},{"start":{"x":1,"y":1},"moves":["down"]}]},{"name":"G 1x3","kind":{"letter":1},"strokes":[{"start":{"x":0,"y":0},"moves":["down","down","down"]},{"start":{"x":0,"y":0},"moves":["right"]},{"start":{"x":0,"y":3},"moves":["right"]},{"start":{"x":1,"y":1},"moves":["down","down"]}]},{"name":"G 1x3 #2","kind":{"letter":1},"strokes":[{"start":{"x":0,"y":0},"moves":["down","down","down"]},{"start":{"x":0,"y":0},"moves":["right"]},{"start":{"x":0,"y":3},"moves":["right"]},{"start":{"x":1,"y":2},"moves":["down"]}]},{"name":"G 2x2","kind":{"letter":1},"strokes":[{"start":{"x":0,"y":0},"moves":["down","down"]},{"start":{"x":0,"y":0},"moves":["right","right"]},{"start":{"x":0,"y":2},"moves":["right","right"]},{"start":{"x":2,"y":1},"moves":["down"]}]},{"name":"G 2x3","kind":{"letter":1},"strokes":[{"start":{"x":0,"y":0},"moves":["down","down","down"]},{"start":{"x":0,"y":0},"moves":["right","right"]},{"start":{"x":0,"y":3},"moves":["right","right"]},{"start":{"x":2,"y":1},"moves":["down","down"]}]},{"name":"G 2x3 #2","kind":{"letter":1},"strokes":[{"start":{"x":0,"y":0},"moves":["down","down","down"]},{"start":{"x":0,"y":0},"moves":["right","right"]},{"start":{"x":0,"y":3},"moves":["right","right"]},{"start":{"x":2,"y":2},"moves":["down"]}]},{"name":"G 2x2 #2","kind":{"letter":1},"strokes":[{"start":{"x":0,"y":0},"moves":["down","down"]},{"start":{"x":0,"y":0},"moves":["right","right"]},{"start":{"x":0,"y":2},"moves":["right","right"]},{"start":{"x":2,"y":1},"moves":["down"]},{"start":{"x":1,"y":1},"moves":["right"]}]},{"name":"G 2x3 #3","kind":{"letter":1},"strokes":[{"start":{"x":0,"y":0},"moves":["down","down","down"]},{"start":{"x":0,"y":0},"moves":["right","right"]},{"start":{"x":0,"y":3},"moves":["right","right"]},{"start":{"x":2,"y":1},"moves":["down","down"]},{"start":{"x":1,"y":1},"moves":["right"]}]},{"name":"G 2x3 #4","kind":{"letter":1},"strokes":[{"start":{"x":0,"y":0},"moves":["down","down","down"]},{"start":{"x":0,"y":0},"moves":["right","right"]},{"start":{"x":0,"y":3},"moves":["right","right"]},{"start":{"x":2,"y":2},"moves":["down"]},{"start":{"x":1,"y":2},"moves":["right"]}]},{"name":"H 1x2","kind":{"letter":1},"strokes":[{"start":{"x":0,"y":0},"moves":["down","down"]},{"start":{"x":0,"y":1},"moves":["right"]},{"start":{"x":1,"y":0},"moves":["down","down"]}]},{"name":"H 1x3","kind":{"letter":1},"strokes":[{"start":{"x":0,"y":0},"moves":["down","down","down"]},{"start":{"x":0,"y":1},"moves":["right"]},{"start":{"x":1,"y":0},"moves":["down","down","down"]}]},{"name":"H 1x3 #2","kind":{"letter":1},"strokes":[{"start":{"x":0,"y":0},"moves":["down","down","down"]},{"start":{"x":0,"y":2},"moves":["right"]},{"start":{"x":1,"y":0},"moves":["down","down","down"]}]},{"name":"H 2x2","kind":{"letter":1},"strokes":[{"start":{"x":0,"y":0},"moves":["down","down"]},{"start":{"x":0,"y":1},"moves":["right","right"]},{"start":{"x":2,"y":0},"moves":["down","down"]}]},{"name":"H 2x3","kind":{"letter":1},"strokes":[{"start":{"x":0,"y":0},"moves":["down","down","down"]},{"start":{"x":0,"y":1},"moves":["right","right"]},{"start":{"x":2,"y":0},"moves":["down","down","down"]}]},{"name":"H 2x3 #2","kind":{"letter":1},"strokes":[{"start":{"x":0,"y":0},"moves":["down","down","down"]},{"start":{"x":0,"y":2},"moves":["right","right"]},{"start":{"x":2,"y":0},"moves":["down","down","down"]}]},{"name":"I 0x2","kind":{"letter":1},"strokes":[{"start":{"x":0,"y":0},"moves":["down","down"]}]},{"name":"I 0x3","kind":{"letter":1},"strokes":[{"start":{"x":0,"y":0},"moves":["down","down","down"]}]},{"name":"I 2x2","kind":{"letter":1},"strokes":[{"start":{"x":0,"y":0},"moves":["right","right"]},{"start":{"x":1,"y":0},"moves":["down","down"]},{"start":{"x":0,"y":2},"moves":["right","right"]}]},{"name":"I 2x3","kind":{"letter":1},"strokes":[{"start":{"x":0,"y":0},"moves":["right","right"]},{"start":{"x":1,"y":0},"moves":["down","down","down"]},{"start":{"x":0,"y":3},"moves":["right","right"]}]},{"name":"J 1x2","kind":{"letter":1},"strokes":[{"start":{"x":1,"y":0},"moves":["down","down"]},{"start":{"x":0,"y":2},"moves":["right"]}]},{"name":"J 1x3","kind":{"letter":1},"strokes":[{"start":{"x":1,"y":0},"moves":["down","down","down"]},{"start":{"x":0,"y":3},"moves":["right"]}]},{"name":"J 2x2","kind":{"letter":1},"strokes":[{"start":{"x":2,"y":0},"moves":["down","down"]},{"start":{"x":0,"y":2},"moves":["right","right"]}]},{"name":"J 2x3","kind":{"letter":1},"strokes":[{"start":{"x":2,"y":0},"moves":["down","down","down"]},{"start":{"x":0,"y":3},"moves":["right","right"]}]},{"name":"J 1x2 #2","kind":{"letter":1},"strokes":[{"start":{"x":1,"y":0},"moves":["down","down"]},{"start":{"x":0,"y":2},"moves":["right"]},{"start":{"x":0,"y":1},"moves":["down"]}]},{"name":"J 1x3 #2","kind":{"letter":1},"strokes":[{"start":{"x":1,"y":0},"moves":["down","down","down"]},{"start":{"x":0,"y":3},"moves":["right"]},{"start":{"x":0,"y":1},"moves":["down","down"]}]},{"name":"J 1x3 #3","kind":{"letter":1},"strokes":[{"start":{"x":1,"y":0},"moves":["down","down","down"]},{"start":{"x":0,"y":3},"moves":["right"]},{"start":{"x":0,"y":2},"moves":["down"]}]},{"name":"J 2x2 #2","kind":{"letter":1},"strokes":[{"start":{"x":2,"y":0},"moves":["down","down"]},{"start":{"x":0,"y":2},"moves":["right","right"]},{"start":{"x":0,"y":1},"moves":["down"]}]},{"name":"J 2x3 #2","kind":{"letter":1},"strokes":[{"start":{"x":2,"y":0},"moves":["down","down","down"]},{"start":{"x":0,"y":3},"moves":["right","right"]},{"start":{"x":0,"y":1},"moves":["down","down"]}]},{"name":"J 2x3 #3","kind":{"letter":1},"strokes":[{"start":{"x":2,"y":0},"moves":["down","down","down"]},{"start":{"x":0,"y":3},"moves":["right","right"]},{"start":{"x":0,"y":2},"moves":["down"]}]},{"name":"L 1x2","kind":{"letter":1},"strokes":[{"start":{"x":0,"y":0},"moves":["down","down"]},{"start":{"x":0,"y":2},"moves":["right"]}]},{"name":"L 1x3","kind":{"letter":1},"strokes":[{"start":{"x":0,"y":0},"moves":["down","down","down"]},{"start":{"x":0,"y":3},"moves":["right"]}]},{"name":"L 2x2","kind":{"letter":1},"strokes":[{"start":{"x":0,"y":0},"moves":["down","down"]},{"start":{"x":0,"y":2},"moves":["right","right"]}]},{"name":"L 2x3","kind":{"letter":1},"strokes":[{"start":{"x":0,"y":0},"moves":["down","down","down"]},{"start":{"x":0,"y":3},"moves":["right","right"]}]},{"name":"M 2x2","kind":{"letter":1},"strokes":[{"start":{"x":0,"y":0},"moves":["down","down"]},{"start":{"x":0,"y":0},"moves":["right","right"]},{"start":{"x":1,"y":0},"moves":["down","down"]},{"start":{"x":2,"y":0},"moves":["down","down"]}]},{"name":"M 2x3","kind":{"letter":1},"strokes":[{"start":{"x":0,"y":0},"moves":["down","down","down"]},{"start":{"x":0,"y":0},"moves":["right","right"]},{"start":{"x":1,"y":0},"moves":["down","down","down"]},{"start":{"x":2,"y":0},"moves":["down","down","down"]}]},{"name":"M 2x2 #2","kind":{"letter":1},"strokes":[{"start":{"x":0,"y":0},"moves":["down","down"]},{"start":{"x":0,"y":0},"moves":["right","right"]},{"start":{"x":1,"y":0},"moves":["down"]},{"start":{"x":2,"y":0},"moves":["down","down"]}]},{"name":"M 2x3 #2","kind":{"letter":1},"strokes":[{"start":{"x":0,"y":0},"moves":["down","down","down"]},{"start":{"x":0,"y":0},"moves":["right","right"]},{"start":{"x":1,"y":0},"moves":["down"]},{"start":{"x":2,"y":0},"moves":["down","down","down"]}]},{"name":"M 2x3 #3","kind":{"letter":1},"strokes":[{"start":{"x":0,"y":0},"moves":["down","down","down"]},{"start":{"x":0,"y":0},"moves":["right","right"]},{"start":{"x":1,"y":0},"moves":["down","down"]},{"start":{"x":2,"y":0},"moves":["down","down","down"]}]},{"name":"O 1x2","kind":{"letter":1},"strokes":[{"start":{"x":0,"y":0},"moves":["down","down"]},{"start":{"x":0,"y":0},"moves":["right"]},{"start":{"x":0,"y":2},"moves":["right"]},{"start":{"x":1,"y":0},"moves":["down","down"]}]},{"name":"O 1x3","kind":{"letter":1},"strokes":[{"start":{"x":0,"y":0},"moves":["down","down","down"]},{"start":{"x":0,"y":0},"moves":["right"]},{"start":{"x":0,"y":3},"moves":["right"]},{"start":{"x":1,"y":0},"moves":["down","down","down"]}]},{"name":"O 2x2","kind":{"letter":1},"strokes":[{"start":{"x":0,"y":0},"moves":["down","down"]},{"start":{"x":0,"y":0},"moves":["right","right"]},{"start":{"x":0,"y":2},"moves":["right","right"]},{"start":{"x":2,"y":0},"moves":["down","down"]}]},{"name":"O 2x3","kind":{"letter":1},"strokes":[{"start":{"x":0,"y":0},"moves":["down","down","down"]},{"start":{"x":0,"y":0},"moves":["right","right"]},{"start":{"x":0,"y":3},"moves":["right","right"]},{"start":{"x":2,"y":0},"moves":["down","down","down"]}]},{"name":"P 1x2","kind":{"letter":1},"strokes":[{"start":{"x":0,"y":0},"moves":["down","down"]},{"start":{"x":0,"y":0},"moves":["right"]},{"start":{"x":1,"y":0},"moves":["down"]},{"start":{"x":0,"y":1},"moves":["right"]}]},{"name":"P 1x3","kind":{"letter":1},"strokes":[{"start":{"x":0,"y":0},"moves":["down","down","down"]},{"start":{"x":0,"y":0},"moves":["right"]},{"start":{"x":1,"y":0},"moves":["down"]},{"start":{"x":0,"y":1},"moves":["right"]}]},{"name":"P 1x3 #2","kind":{"letter":1},"strokes":[{"start":{"x":0,"y":0},"moves":["down","down","down"]},{"start":{"x":0,"y":0},"moves":["right"]},{"start":{"x":1,"y":0},"moves":["down","down"]},{"start":{"x":0,"y":2},"moves":["right"]}]},{"name":"P 2x2","kind":{"letter":1},"strokes":[{"start":{"x":0,"y":0},"moves":["down","down"]},{"start":{"x":0,"y":0},"moves":["right","right"]},{"start":{"x":2,"y":0},"moves":["down"]},{"start":{"x":0,"y":1},"moves":["right","right"]}]},{"name":"P 2x3","kind":{"letter":1},"strokes":[{"start":{"x":0,"y":0},"moves":["down","down","down"]},{"start":{"x":0,"y":0},"moves":["right","right"]},{"start":{"x":2,"y":0},"moves":["down"]},{"start":{"x":0,"y":1},"moves":["right","right"]}]},{"name":"P 2x3 #2","kind":{"letter":1},"strokes":[{"start":{"x":0,"y":0},"moves":["down","down","down"]},{"start":{"x":0,"y":0},"moves":["right","right"]},{"start":{"x":2,"y":0},"moves":["down","down"]},{"start":{"x":0,"y":2},"moves":["right","right"]}]},{"name":"S 1x2","kind":{"letter":1},"strokes":[{"start":{"x":0,"y":0},"moves":["right"]},{"start":{"x":0,"y":0},"moves":["down"]},{"start":{"x":0,"y":1},"moves":["right"]},{"start":{"x":1,"y":1},"moves":["down"]},{"start":{"x":0,"y":2},"moves":["right"]}]},{"name":"S 1x3","kind":{"letter":1},"strokes":[{"start":{"x":0,"y":0},"moves":["right"]},{"start":{"x":0,"y":0},"moves":["down"]},{"start":{"x":0,"y":1},"moves":["right"]},{"start":{"x":1,"y":1},"moves":["down","down"]},{"start":{"x":0,"y":3},"moves":["right"]}]},{"name":"S 1x3 #2","kind":{"letter":1},"strokes":[{"start":{"x":0,"y":0},"moves":["right"]},{"start":{"x":0,"y":0},"moves":["down","down"]},{"start":{"x":0,"y":2},"moves":["right"]},{"start":{"x":1,"y":2},"moves":["down"]},{"start":{"x":0,"y":3},"moves":["right"]}]},{"name":"S 2x2","kind":{"letter":1},"strokes":[{"start":{"x":0,"y":0},"moves":["right","right"]},{"start":{"x":0,"y":0},"moves":["down"]},{"start":{"x":0,"y":1},"moves":["right","right"]},{"start":{"x":2,"y":1},"moves":["down"]},{"start":{"x":0,"y":2},"moves":["right","right"]}]},{"name":"S 2x3","kind":{"letter":1},"strokes":[{"start":{"x":0,"y":0},"moves":["right","right"]},{"start":{"x":0,"y":0},"moves":["down"]},{"start":{"x":0,"y":1},"moves":["right","right"]},{"start":{"x":2,"y":1},"moves":["down","down"]},{"start":{"x":0,"y":3},"moves":["right","right"]}]},{"name":"S 2x3 #2","kind":{"letter":1},"strokes":[{"start":{"x":0,"y":0},"moves":["right","right"]},{"start":{"x":0,"y":0},"moves":["down","down"]},{"start":{"x":0,"y":2},"moves":["right","right"]},{"start":{"x":2,"y":2},"moves":["down"]},{"start":{"x":0,"y":3},"moves":["right","right"]}]},{"name":"T 2x2","kind":{"letter":1},"strokes":[{"start":{"x":0,"y":0},"moves":["right","right"]},{"start":{"x":1,"y":0},"moves":["down","down"]}]},{"name":"T 2x3","kind":{"letter":1},"strokes":[{"start":{"x":0,"y":0},"moves":["right","right"]},{"start":{"x":1,"y":0},"moves":["down","down","down"]}]},{"name":"U 1x2","kind":{"letter":1},"strokes":[{"start":{"x":0,"y":0},"moves":["down","down"]},{"start":{"x":0,"y":2},"moves":["right"]},{"start":{"x":1,"y":0},"moves":["down","down"]}]},{"name":"U 1x3","kind":{"letter":1},"strokes":[{"start":{"x":0,"y":0},"moves":["down","down","down"]},{"start":{"x":0,"y":3},"moves":["right"]},{"start":{"x":1,"y":0},"moves":["down","down","down"]}]},{"name":"U 2x2","kind":{"letter":1},"strokes":[{"start":{"x":0,"y":0},"moves":["down","down"]},{"start":{"x":0,"y":2},"moves":["right","right"]},{"start":{"x":2,"y":0},"moves":["down","down"]}]},{"name":"U 2x3","kind":{"letter":1},"strokes":[{"start":{"x":0,"y":0},"moves":["down","down","down"]},{"start":{"x":0,"y":3},"moves":["right","right"]},{"start":{"x":2,"y":0},"moves":["down","down","down"]}]},{"name":"W 2x2","kind":{"letter":1},"strokes":[{"start":{"x":0,"y":0},"moves":["down","down"]},{"start":{"x":0,"y":2},"moves":["right","right"]},{"start":{"x":1,"y":0},"moves":["down","down"]},{"start":{"x":2,"y":0},"moves":["down","down"]}]},{"name":"W 2x3","kind":{"letter":1},"strokes":[{"start":{"x":0,"y":0},"moves":["down","down","down"]},{"start":{"x":0,"y":3},"moves":["right","right"]},{"start":{"x":1,"y":0},"moves":["down","down","down"]},{"start":{"x":2,"y":0},"moves":["down","down","down"]}]},{"name":"W 2x2 #2","kind":{"letter":1},"strokes":[{"start":{"x":0,"y":0},"moves":["down","down"]},{"start":{"x":0,"y":2},"moves":["right","right"]},{"start":{"x":1,"y":1},"moves":["down"]},{"start":{"x":2,"y":0},"moves":["down","down"]}]},{"name":"W 2x3 #2","kind":{"letter":1},"strokes":[{"start":{"x":0,"y":0},"moves":["down","down","down"]},{"start":{"x":0,"y":3},"moves":["right","right"]},{"start":{"x":1,"y":1},"moves":["down","down"]},{"start":{"x":2,"y":0},"moves":["down","down","down"]}]},{"name":"W 2x3 #3","kind":{"letter":1},"strokes":[{"start":{"x":0,"y":0},"moves":["down","down","down"]},{"start":{"x":0,"y":3},"moves":["right","right"]},{"start":{"x":1,"y":2},"moves":["down"]},{"start":{"x":2,"y":0},"moves":["down","down","down"]}]},{"name":"Y 2x2","kind":{"letter":1},"strokes":[{"start":{"x":0,"y":0},"moves":["down"]},{"start":{"x":0,"y":1},"moves":["right","right"]},{"start":{"x":2,"y":0},"moves":["down"]},{"start":{"x":1,"y":1},"moves":["down"]}]},{"name":"Y 2x3","kind":{"letter":1},"strokes":[{"start":{"x":0,"y":0},"moves":["down"]},{"start":{"x":0,"y":1},"moves":["right","right"]},{"start":{"x":2,"y":0},"moves":["down"]},{"start":{"x":1,"y":1},"moves":["down","down"]}]},{"name":"Y 2x3 #2","kind":{"letter":1},"strokes":[{"start":{"x":0,"y":0},"moves":["down","down"]},{"start":{"x":0,"y":2},"moves":["right","right"]},{"start":{"x":2,"y":0},"moves":["down","down"]},{"start":{"x":1,"y":2},"moves":["down"]}]},{"name":"0 1x2","kind":{"letter":1},"strokes":[{"start":{"x":0,"y":0},"moves":["down","down"]},{"start":{"x":0,"y":0},"moves":["right"]},{"start":{"x":0,"y":2},"moves":["right"]},{"start":{"x":1,"y":0},"moves":["down","down"]}]},{"name":"0 1x3","kind":{"letter":1},"strokes":[{"start":{"x":0,"y":0},"moves":["down","down","down"]},{"start":{"x":0,"y":0},"moves":["right"]},{"start":{"x":0,"y":3},"moves":["right"]},{"start":{"x":1,"y":0},"moves":["down","down","down"]}]},{"name":"0 2x2","kind":{"letter":1},"strokes":[{"start":{"x":0,"y":0},"moves":["down","down"]},{"start":{"x":0,"y":0},"moves":["right","right"]},{"start":{"x":0,"y":2},"moves":["right","right"]},{"start":{"x":2,"y":0},"moves":["down","down"]}]},{"name":"0 2x3","kind":{"letter":1},"strokes":[{"start":{"x":0,"y":0},"moves":["down","down","down"]},{"start":{"x":0,"y":0},"moves":["right","right"]},{"start":{"x":0,"y":3},"moves":["right","right"]},{"start":{"x":2,"y":0},"moves":["down","down","down"]}]},{"name":"1 0x2","kind":{"letter":1},"strokes":[{"start":{"x":0,"y":0},"moves":["down","down"]}]},{"name":"1 0x3","kind":{"letter":1},"strokes":[{"start":{"x":0,"y":0},"moves":["down","down","down"]}]},{"name":"2 1x2","kind":{"letter":1},"strokes":[{"start":{"x":0,"y":0},"moves":["right"]},{"start":{"x":1,"y":0},"moves":["down"]},{"start":{"x":0,"y":1},"moves":["right"]},{"start":{"x":0,"y":1},"moves":["down"]},{"start":{"x":0,"y":2},"moves":["right"]}]},{"name":"2 1x3","kind":{"letter":1},"strokes":[{"start":{"x":0,"y":0},"moves":["right"]},{"start":{"x":1,"y":0},"moves":["down"]},{"start":{"x":0,"y":1},"moves":["right"]},{"start":{"x":0,"y":1},"moves":["down","down"]},{"start":{"x":0,"y":3},"moves":["right"]}]},{"name":"2 1x3 #2","kind":{"letter":1},"strokes":[{"start":{"x":0,"y":0},"moves":["right"]},{"start":{"x":1,"y":0},"moves":["down","down"]},{"start":{"x":0,"y":2},"moves":["right"]},{"start":{"x":0,"y":2},"moves":["down"]},{"start":{"x":0,"y":3},"moves":["right"]}]},{"name":"2 2x2","kind":{"letter":1},"strokes":[{"start":{"x":0,"y":0},"moves":["right","right"]},{"start":{"x":2,"y":0},"moves":["down"]},{"start":{"x":0,"y":1},"moves":["right","right"]},{"start":{"x":0,"y":1},"moves":["down"]},{"start":{"x":0,"y":2},"moves":["right","right"]}]},{"name":"2 2x3","kind":{"letter":1},"strokes":[{"start":{"x":0,"y":0},"moves":["right","right"]},{"start":{"x":2,"y":0},"moves":["down"]},{"start":{"x":0,"y":1},"moves":["right","right"]},{"start":{"x":0,"y":1},"moves":["down","down"]},{"start":{"x":0,"y":3},"moves":["right","right"]}]},{"name":"2 2x3 #2","kind":{"letter":1},"strokes":[{"start":{"x":0,"y":0},"moves":["right","right"]},{"start":{"x":2,"y":0},"moves":["down","down"]},{"start":{"x":0,"y":2},"moves":["right","right"]},{"start":{"x":0,"y":2},"moves":["down"]},{"start":{"x":0,"y":3},"moves":["right","right"]}]},{"name":"3 1x2","kind":{"letter":1},"strokes":[{"start":{"x":0,"y":0},"moves":["right"]},{"start":{"x":0,"y":1},"moves":["right"]},{"start":{"x":0,"y":2},"moves":["right"]},{"start":{"x":1,"y":0},"moves":["down","down"]}]},{"name":"3 1x3","kind":{"letter":1},"strokes":[{"start":{"x":0,"y":0},"moves":["right"]},{"start":{"x":0,"y":1},"moves":["right"]},{"start":{"x":0,"y":3},"moves":["right"]},{"start":{"x":1,"y":0},"moves":["down","down","down"]}]},{"name":"3 1x3 #2","kind":{"letter":1},"strokes":[{"start":{"x":0,"y":0},"moves":["right"]},{"start":{"x":0,"y":2},"moves":["right"]},{"start":{"x":0,"y":3},"moves":["right"]},{"start":{"x":1,"y":0},"moves":["down","down","down"]}]},{"name":"3 2x2","kind":{"letter":1},"strokes":[{"start":{"x":0,"y":0},"moves":["right","right"]},{"start":{"x":0,"y":1},"moves":["right","right"]},{"start":{"x":0,"y":2},"moves":["right","right"]},{"start":{"x":2,"y":0},"moves":["down","down"]}]},{"name":"3 2x3","kind":{"letter":1},"strokes":[{"start":{"x":0,"y":0},"moves":["right","right"]},{"start":{"x":0,"y":1},"moves":["right","right"]},{"start":{"x":0,"y":3},"moves":["right","right"]},{"start":{"x":2,"y":0},"moves":["down","down","down"]}]},{"name":"3 2x3 #2","kind":{"letter":1},"strokes":[{"start":{"x":0,"y":0},"moves":["right","right"]},{"start":{"x":0,"y":2},"moves":["right","right"]},{"start":{"x":0,"y":3},"moves":["right","right"]},{"start":{"x":2,"y":0},"moves":["down","down","down"]}]},{"name":"4 1x2","kind":{"letter":1},"strokes":[{"start":{"x":0,"y":0},"moves":["down"]},{"start":{"x":0,"y":1},"moves":["right"]},{"start":{"x":1,"y":0},"moves":["down","down"]}]},{"name":"4 1x3","kind":{"letter":1},"strokes":[{"start":{"x":0,"y":0},"moves":["down"]},{"start":{"x":0,"y":1},"moves":["right"]},{"start":{"x":1,"y":0},"moves":["down","down","down"]}]},{"name":"4 1x3 #2","kind":{"letter":1},"strokes":[{"start":{"x":0,"y":0},"moves":["down","down"]},{"start":{"x":0,"y":2},"moves":["right"]},{"start":{"x":1,"y":0},"moves":["down","down","down"]}]},{"name":"4 2x2","kind":{"letter":1},"strokes":[{"start":{"x":0,"y":0},"moves":["down"]},{"start":{"x":0,"y":1},"moves":["right","right"]},{"start":{"x":2,"y":0},"moves":["down","down"]}]},{"name":"4 2x3","kind":{"letter":1},"strokes":[{"start":{"x":0,"y":0},"moves":["down"]},{"start":{"x":0,"y":1},"moves":["right","right"]},{"start":{"x":2,"y":0},"moves":["down","down","down"]}]},{"name":"4 2x3 #2","kind":{"letter":1},"strokes":[{"start":{"x":0,"y":0},"moves":["down","down"]},{"start":{"x":0,"y":2},"moves":["right","right"]},{"start":{"x":2,"y":0},"moves":["down","down","down"]}]},{"name":"5 1x2","kind":{"letter":1},"strokes":[{"start":{"x":0,"y":0},"moves":["right"]},{"start":{"x":0,"y":0},"moves":["down"]},{"start":{"x":0,"y":1},"moves":["right"]},{"start":{"x":1,"y":1},"moves":["down"]},{"start":{"x":0,"y":2},"moves":["right"]}]},{"name":"5 1x3","kind":{"letter":1},"strokes":[{"start":{"x":0,"y":0},"moves":["right"]},{"start":{"x":0,"y":0},"moves":["down"]},{"start":{"x":0,"y":1},"moves":["right"]},{"start":{"x":1,"y":1},"moves":["down","down"]},{"start":{"x":0,"y":3},"moves":["right"]}]},{"name":"5 1x3 #2","kind":{"letter":1},"strokes":[{"start":{"x":0,"y":0},"moves":["right"]},{"start":{"x":0,"y":0},"moves":["down","down"]},{"start":{"x":0,"y":2},"moves":["right"]},{"start":{"x":1,"y":2},"moves":["down"]},{"start":{"x":0,"y":3},"moves":["right"]}]},{"name":"5 2x2","kind":{"letter":1},"strokes":[{"start":{"x":0,"y":0},"moves":["right","right"]},{"start":{"x":0,"y":0},"moves":["down"]},{"start":{"x":0,"y":1},"moves":["right","right"]},{"start":{"x":2,"y":1},"moves":["down"]},{"start":{"x":0,"y":2},"moves":["right","right"]}]},{"name":"5 2x3","kind":{"letter":1},"strokes":[{"start":{"x":0,"y":0},"moves":["right","right"]},{"start":{"x":0,"y":0},"moves":["down"]},{"start":{"x":0,"y":1},"moves":["right","right"]},{"start":{"x":2,"y":1},"moves":["down","down"]},{"start":{"x":0,"y":3},"moves":["right","right"]}]},{"name":"5 2x3 #2","kind":{"letter":1},"strokes":[{"start":{"x":0,"y":0},"moves":["right","right"]},{"start":{"x":0,"y":0},"moves":["down","down"]},{"start":{"x":0,"y":2},"moves":["right","right"]},{"start":{"x":2,"y":2},"moves":["down"]},{"start":{"x":0,"y":3},"moves":["right","right"]}]},{"name":"6 1x2","kind":{"letter":1},"strokes":[{"start":{"x":0,"y":0},"moves":["right"]},{"start":{"x":0,"y":0},"moves":["down","down"]},{"start":{"x":0,"y":1},"moves":["right"]},{"start":{"x":1,"y":1},"moves":["down"]},{"start":{"x":0,"y":2},"moves":["right"]}]},{"name":"6 1x3","kind":{"letter":1},"strokes":[{"start":{"x":0,"y":0},"moves":["right"]},{"start":{"x":0,"y":0},"moves":["down","down","down"]},{"start":{"x":0,"y":1},"moves":["right"]},{"start":{"x":1,"y":1},"moves":["down","down"]},{"start":{"x":0,"y":3},"moves":["right"]}]},{"name":"6 1x3 #2","kind":{"letter":1},"strokes":[{"start":{"x":0,"y":0},"moves":["right"]},{"start":{"x":0,"y":0},"moves":["down","down","down"]},{"start":{"x":0,"y":2},"moves":["right"]},{"start":{"x":1,"y":2},"moves":["down"]},{"start":{"x":0,"y":3},"moves":["right"]}]},{"name":"6 2x2","kind":{"letter":1},"strokes":[{"start":{"x":0,"y":0},"moves":["right","right"]},{"start":{"x":0,"y":0},"moves":["down","down"]},{"start":{"x":0,"y":1},"moves":["right","right"]},{"start":{"x":2,"y":1},"moves":["down"]},{"start":{"x":0,"y":2},"moves":["right","right"]}]},{"name":"6 2x3","kind":{"letter":1},"strokes":[{"start":{"x":0,"y":0},"moves":["right","right"]},{"start":{"x":0,"y":0},"moves":["down","down","down"]},{"start":{"x":0,"y":1},"moves":["right","right"]},{"start":{"x":2,"y":1},"moves":["down","down"]},{"start":{"x":0,"y":3},"moves":["right","right"]}]},{"name":"6 2x3 #2","kind":{"letter":1},"strokes":[{"start":{"x":0,"y":0},"moves":["right","right"]},{"start":{"x":0,"y":0},"moves":["down","down","down"]},{"start":{"x":0,"y":2},"moves":["right","right"]},{"start":{"x":2,"y":2},"moves":["down"]},{"start":{"x":0,"y":3},"moves":["right","right"]}]},{"name":"7 1x2","kind":{"letter":1},"strokes":[{"start":{"x":0,"y":0},"moves":["right"]},{"start":{"x":1,"y":0},"moves":["down","down"]}]},{"name":"7 1x3","kind":{"letter":1},"strokes":[{"start":{"x":0,"y":0},"moves":["right"]},{"start":{"x":1,"y":0},"moves":["down","down","down"]}]},{"name":"7 2x2","kind":{"letter":1},"strokes":[{"start":{"x":0,"y":0},"moves":["right","right"]},{"start":{"x":2,"y":0},"moves":["down","down"]}]},{"name":"7 2x3","kind":{"letter":1},"strokes":[{"start":{"x":0,"y":0},"moves":["right","right"]},{"start":{"x":2,"y":0},"moves":["down","down","down"]}]},{"name":"8 1x2","kind":{"letter":1},"strokes":[{"start":{"x":0,"y":0},"moves":["down","down"]},{"start":{"x":0,"y":0},"moves":["right"]},{"start":{"x":0,"y":1},"moves":["right"]},{"start":{"x":0,"y":2},"moves":["right"]},{"start":{"x":1,"y":0},"moves":["down","down"]}]},{"name":"8 1x3","kind":{"letter":1},"strokes":[{"start":{"x":0,"y":0},"moves":["down","down","down"]},{"start":{"x":0,"y":0},"moves":["right"]},{"start":{"x":0,"y":1},"moves":["right"]},{"start":{"x":0,"y":3},"moves":["right"]},{"start":{"x":1,"y":0},"moves":["down","down","down"]}]},{"name":"8 1x3 #2","kind":{"letter":1},"strokes":[{"start":{"x":0,"y":0},"moves":["down","down","down"]},{"start":{"x":0,"y":0},"moves":["right"]},{"start":{"x":0,"y":2},"moves":["right"]},{"start":{"x":0,"y":3},"moves":["right"]},{"start":{"x":1,"y":0},"moves":["down","down","down"]}]},{"name":"8 2x2","kind":{"letter":1},"strokes":[{"start":{"x":0,"y":0},"moves":["down","down"]},{"start":{"x":0,"y":0},"moves":["right","right"]},{"start":{"x":0,"y":1},"moves":["right","right"]},{"start":{"x":0,"y":2},"moves":["right","right"]},{"start":{"x":2,"y":0},"moves":["down","down"]}]},{"name":"8 2x3","kind":{"letter":1},"strokes":[{"start":{"x":0,"y":0},"moves":["down","down","down"]},{"start":{"x":0,"y":0},"moves":["right","right"]},{"start":{"x":0,"y":1},"moves":["right","right"]},{"start":{"x":0,"y":3},"moves":["right","right"]},{"start":{"x":2,"y":0},"moves":["down","down","down"]}]},{"name":"8 2x3 #2","kind":{"letter":1},"strokes":[{"start":{"x":0,"y":0},"moves":["down","down","down"]},{"start":{"x":0,"y":0},"moves":["right","right"]},{"start":{"x":0,"y":2},"moves":["right","right"]},{"start":{"x":0,"y":3},"moves":["right","right"]},{"start":{"x":2,"y":0},"moves":["down","down","down"]}]},{"name":"9 1x2","kind":{"letter":1},"strokes":[{"start":{"x":0,"y":0},"moves":["right"]},{"start":{"x":0,"y":0},"moves":["down"]},{"start":{"x":0,"y":1},"moves":["right"]},{"start":{"x":1,"y":0},"moves":["down","down"]},{"start":{"x":0,"y":2},"moves":["right"]}]},{"name":"9 1x3","kind":{"letter":1},"strokes":[{"start":{"x":0,"y":0},"moves":["right"]},{"start":{"x":0,"y":0},"moves":["down"]},{"start":{"x":0,"y":1},"moves":["right"]},{"start":{"x":1,"y":0},"moves":["down","down","down"]},{"start":{"x":0,"y":3},"moves":["right"]}]},{"name":"9 1x3 #2","kind":{"letter":1},"strokes":[{"start":{"x":0,"y":0},"moves":["right"]},{"start":{"x":0,"y":0},"moves":["down","down"]},{"start":{"x":0,"y":2},"moves":["right"]},{"start":{"x":1,"y":0},"moves":["down","down","down"]},{"start":{"x":0,"y":3},"moves":["right"]}]},{"name":"9 2x2","kind":{"letter":1},"strokes":[{"start":{"x":0,"y":0},"moves":["right","right"]},{"start":{"x":0,"y":0},"moves":["down"]},{"start":{"x":0,"y":1},"moves":["right","right"]},{"start":{"x":2,"y":0},"moves":["down","down"]},{"start":{"x":0,"y":2},"moves":["right","right"]}]},{"name":"9 2x3","kind":{"letter":1},"strokes":[{"start":{"x":0,"y":0},"moves":["right","right"]},{"start":{"x":0,"y":0},"moves":["down"]},{"start":{"x":0,"y":1},"moves":["right","right"]},{"start":{"x":2,"y":0},"moves":["down","down","down"]},{"start":{"x":0,"y":3},"moves":["right","right"]}]},{"name":"9 2x3 #2","kind":{"letter":1},"strokes":[{"start":{"x":0,"y":0},"moves":["right","right"]},{"start":{"x":0,"y":0},"moves":["down","down"]},{"start":{"x":0,"y":2},"moves":["right","right"]},{"start":{"x":2,"y":0},"moves":["down","down","down"]},{"start":{"x":0,"y":3},"moves":["right","right"]}]},{"name":"b 1x2","kind":{"letter":1},"strokes":[{"start":{"x":0,"y":0},"moves":["down","down"]},{"start":{"x":0,"y":1},"moves":["right"]},{"start":{"x":1,"y":1},"moves":["down"]},{"start":{"x":0,"y":2},"moves":["right"]}]},{"name":"b 1x3","kind":{"letter":1},"strokes":[{"start":{"x":0,"y":0},"moves":["down","down","down"]},{"start":{"x":0,"y":1},"moves":["right"]},{"start":{"x":1,"y":1},"moves":["down","down"]},{"start":{"x":0,"y":3},"moves":["right"]}]},{"name":"b 1x3 #2","kind":{"letter":1},"strokes":[{"start":{"x":0,"y":0},"moves":["down","down","down"]},{"start":{"x":0,"y":2},"moves":["right"]},{"start":{"x":1,"y":2},"moves":["down"]},{"start":{"x":0,"y":3},"moves":["right"]}]},{"name":"b 2x2","kind":{"letter":1},"strokes":[{"start":{"x":0,"y":0},"moves":["down","down"]},{"start":{"x":0,"y":1},"moves":["right","right"]},{"start":{"x":2,"y":1},"moves":["down"]},{"start":{"x":0,"y":2},"moves":["right","right"]}]},{"name":"b 2x3","kind":{"letter":1},"strokes":[{"start":{"x":0,"y":0},"moves":["down","down","down"]},{"start":{"x":0,"y":1},"moves":["right","right"]},{"start":{"x":2,"y":1},"moves":["down","down"]},{"start":{"x":0,"y":3},"moves":["right","right"]}]},{"name":"b 2x3 #2","kind":{"letter":1},"strokes":[{"start":{"x":0,"y":0},"moves":["down","down","down"]},{"start":{"x":0,"y":2},"moves":["right","right"]},{"start":{"x":2,"y":2},"moves":["down"]},{"start":{"x":0,"y":3},"moves":["right","right"]}]},{"name":"d 1x2","kind":{"letter":1},"strokes":[{"start":{"x":1,"y":0},"moves":["down","down"]},{"start":{"x":0,"y":1},"moves":["right"]},{"start":{"x":0,"y":1},"moves":["down"]},{"start":{"x":0,"y":2},"moves":["right"]}]},{"name":"d 1x3","kind":{"letter":1},"strokes":[{"start":{"x":1,"y":0},"moves":["down","down","down"]},{"start":{"x":0,"y":1},"moves":["right"]},{"start":{"x":0,"y":1},"moves":["down","down"]},{"start":{"x":0,"y":3},"moves":["right"]}]},{"name":"d 1x3 #2","kind":{"letter":1},"strokes":[{"start":{"x":1,"y":0},"moves":["down","down","down"]},{"start":{"x":0,"y":2},"moves":["right"]},{"start":{"x":0,"y":2},"moves":["down"]},{"start":{"x":0,"y":3},"moves":["right"]}]},{"name":"d 2x2","kind":{"letter":1},"strokes":[{"start":{"x":2,"y":0},"moves":["down","down"]},{"start":{"x":0,"y":1},"moves":["right","right"]},{"start":{"x":0,"y":1},"moves":["down"]},{"start":{"x":0,"y":2},"moves":["right","right"]}]},{"name":"d 2x3","kind":{"letter":1},"strokes":[{"start":{"x":2,"y":0},"moves":["down","down","down"]},{"start":{"x":0,"y":1},"moves":["right","right"]},{"start":{"x":0,"y":1},"moves":["down","down"]},{"start":{"x":0,"y":3},"moves":["right","right"]}]},{"name":"d 2x3 #2","kind":{"letter":1},"strokes":[{"start":{"x":2,"y":0},"moves":["down","down","down"]},{"start":{"x":0,"y":2},"moves":["right","right"]},{"start":{"x":0,"y":2},"moves":["down"]},{"start":{"x":0,"y":3},"moves":["right","right"]}]},{"name":"h 1x2","kind":{"letter":1},"strokes":[{"start":{"x":0,"y":0},"moves":["down","down"]},{"start":{"x":0,"y":1},"moves":["right"]},{"start":{"x":1,"y":1},"moves":["down"]}]},{"name":"h 1x3","kind":{"letter":1},"strokes":[{"start":{"x":0,"y":0},"moves":["down","down","down"]},{"start":{"x":0,"y":1},"moves":["right"]},{"start":{"x":1,"y":1},"moves":["down","down"]}]},{"name":"h 1x3 #2","kind":{"letter":1},"strokes":[{"start":{"x":0,"y":0},"moves":["down","down","down"]},{"start":{"x":0,"y":2},"moves":["right"]},{"start":{"x":1,"y":2},"moves":["down"]}]},{"name":"h 2x2","kind":{"letter":1},"strokes":[{"start":{"x":0,"y":0},"moves":["down","down"]},{"start":{"x":0,"y":1},"moves":["right","right"]},{"start":{"x":2,"y":1},"moves":["down"]}]},{"name":"h 2x3","kind":{"letter":1},"strokes":[{"start":{"x":0,"y":0},"moves":["down","down","down"]},{"start":{"x":0,"y":1},"moves":["right","right"]},{"start":{"x":2,"y":1},"moves":["down","down"]}]},{"name":"h 2x3 #2","kind":{"letter":1},"strokes":[{"start":{"x":0,"y":0},"moves":["down","down","down"]},{"start":{"x":0,"y":2},"moves":["right","right"]},{"start":{"x":2,"y":2},"moves":["down"]}]},{"name":"q 1x2","kind":{"letter":1},"strokes":[{"start":{"x":0,"y":0},"moves":["right"]},{"start":{"x":0,"y":0},"moves":["down"]},{"start":{"x":0,"y":1},"moves":["right"]},{"start":{"x":1,"y":0},"moves":["down","down"]}]},{"name":"q 1x3","kind":{"letter":1},"strokes":[{"start":{"x":0,"y":0},"moves":["right"]},{"start":{"x":0,"y":0},"moves":["down"]},{"start":{"x":0,"y":1},"moves":["right"]},{"start":{"x":1,"y":0},"moves":["down","down","down"]}]},{"name":"q 1x3 #2","kind":{"letter":1},"strokes":[{"start":{"x":0,"y":0},"moves":["right"]},{"start":{"x":0,"y":0},"moves":["down","down"]},{"start":{"x":0,"y":2},"moves":["right"]},{"start":{"x":1,"y":0},"moves":["down","down","down"]}]},{"name":"q 2x2","kind":{"letter":1},"strokes":[{"start":{"x":0,"y":0},"moves":["right","right"]},{"start":{"x":0,"y":0},"moves":["down"]},{"start":{"x":0,"y":1},"moves":["right","right"]},{"start":{"x":2,"y":0},"moves":["down","down"]}]},{"name":"q 2x3","kind":{"letter":1},"strokes":[{"start":{"x":0,"y":0},"moves":["right","right"]},{"start":{"x":0,"y":0},"moves":["down"]},{"start":{"x":0,"y":1},"moves":["right","right"]},{"start":{"x":2,"y":0},"moves":["down","down","down"]}]},{"name":"q 2x3 #2","kind":{"letter":1},"strokes":[{"start":{"x":0,"y":0},"moves":["right","right"]},{"start":{"x":0,"y":0},"moves":["down","down"]},{"start":{"x":0,"y":2},"moves":["right","right"]},{"start":{"x":2,"y":0},"moves":["down","down","down"]}]},{"name":"B 2x2","kind":{"letter":1},"strokes":[{"start":{"x":0,"y":2},"moves":["up","up","right","down_right","down_left","left"]},{"start":{"x":0,"y":1},"moves":["right","right"]}]},{"name":"B 1x4","kind":{"letter":1},"strokes":[{"start":{"x":0,"y":4},"moves":["up","up","up","up","down_right","down_left","down_right","down_left"]}]},{"name":"D 1x2","kind":{"letter":1},"strokes":[{"start":{"x":0,"y":2},"moves":["up","up","down_right","down_left"]}]},{"name":"D 2x2","kind":{"letter":1},"strokes":[{"start":{"x":0,"y":2},"moves":["up","up","right","down_right","down_left","left"]}]},{"name":"K 1x2","kind":{"letter":1},"strokes":[{"start":{"x":0,"y":0},"moves":["down","down"]},{"start":{"x":1,"y":0},"moves":["down_left","down_right"]}]},{"name":"M 2x2 #3","kind":{"letter":1},"strokes":[{"start":{"x":0,"y":2},"moves":["up","up","down_right","up_right","down","down"]}]},{"name":"N 2x2","kind":{"letter":1},"strokes":[{"start":{"x":0,"y":2},"moves":["up","up","down_right","down_right","up","up"]}]},{"name":"Q 2x2","kind":{"letter":1},"strokes":[{"start":{"x":2,"y":2},"moves":["left","left","up","up","right","right","down","down","up_left"]}]},{"name":"R 1x2","kind":{"letter":1},"strokes":[{"start":{"x":0,"y":2},"moves":["up","up","right","down","left","down_right"]}]},{"name":"V 2x1","kind":{"letter":1},"strokes":[{"start":{"x":0,"y":0},"moves":["down_right","up_right"]}]},{"name":"V 2x2","kind":{"letter":1},"strokes":[{"start":{"x":0,"y":0},"moves":["down","down_right","up_right","up"]}]},{"name":"W 2x2 #3","kind":{"letter":1},"strokes":[{"start":{"x":0,"y":0},"moves":["down","down","up_right","down_right","up","up"]}]},{"name":"X 2x2","kind":{"letter":1},"strokes":[{"start":{"x":0,"y":0},"moves":["down_right","down_right"]},{"start":{"x":2,"y":0},"moves":["down_left","down_left"]}]},{"name":"Y 2x2 #2","kind":{"letter":1},"strokes":[{"start":{"x":0,"y":0},"moves":["down_right","up_right"]},{"start":{"x":1,"y":1},"moves":["down"]}]},{"name":"Z 2x2","kind":{"letter":1},"strokes":[{"start":{"x":0,"y":0},"moves":["right","right","down_left","down_left","right","right"]}]},{"name":"right-facing swastika","kind":"sign","strokes":[{"start":{"x":0,"y":0},"moves":["down","right","right","down"]},{"start":{"x":2,"y":0},"moves":["left","down","down","left"]}]},{"name":"left-facing swastika","kind":"sign","strokes":[{"start":{"x":2,"y":0},"moves":["down","left","left","down"]},{"start":{"x":0,"y":0},"moves":["right","down","down","right"]}]}]}
