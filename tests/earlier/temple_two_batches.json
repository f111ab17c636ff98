{"style":{"grid":{"columns":3,"rows":4},"strokes":[["down","down"],["down"],["right"],["curve_down_right","curve_right_up"],["curve_up_right","curve_right_down"],["curve_left_down","curve_down_right"],["curve_right_down","curve_down_left"],["down","curve_down_left"],["curve_right_down","down"]],"habits":["headline"],"min_distance":3,"mirrors":["left_right"],"motif_count":5,"direction":"left_to_right"},"motifs":[[{"start":{"x":2,"y":0},"moves":["down","curve_down_left"]},{"start":{"x":0,"y":1},"moves":["curve_right_down","down"]}],[{"start":{"x":1,"y":0},"moves":["down"]},{"start":{"x":1,"y":1},"moves":["down","curve_down_left"]}],[{"start":{"x":2,"y":0},"moves":["down","down"]},{"start":{"x":0,"y":2},"moves":["curve_down_right","curve_right_up"]}],[{"start":{"x":0,"y":0},"moves":["down"]},{"start":{"x":0,"y":1},"moves":["curve_right_down","curve_down_left"]}],[{"start":{"x":1,"y":0},"moves":["down","down"]},{"start":{"x":1,"y":1},"moves":["curve_right_down","curve_down_left"]}]],"characters":[{"symbol":{"name":"e","frequency":12.7},"strokes":[{"start":{"x":2,"y":0},"moves":["down"]},{"start":{"x":2,"y":1},"moves":["down","curve_down_left"]},{"start":{"x":0,"y":0},"moves":["right","right"]}]},{"symbol":{"name":"t","frequency":9.1},"strokes":[{"start":{"x":1,"y":0},"moves":["down"]},{"start":{"x":1,"y":1},"moves":["curve_right_down","curve_down_left"]},{"start":{"x":0,"y":0},"moves":["right","right"]}]},{"symbol":{"name":"a","frequency":8.2},"strokes":[{"start":{"x":0,"y":1},"moves":["curve_right_down","down"]},{"start":{"x":2,"y":0},"moves":["down","curve_down_left"]},{"start":{"x":0,"y":0},"moves":["right","right"]}]},{"symbol":{"name":"o","frequency":7.5},"strokes":[{"start":{"x":0,"y":0},"moves":["down","down"]},{"start":{"x":0,"y":1},"moves":["curve_right_down","curve_down_left"]},{"start":{"x":0,"y":0},"moves":["right","right"]}]},{"symbol":{"name":"i","frequency":7},"strokes":[{"start":{"x":1,"y":0},"moves":["down"]},{"start":{"x":1,"y":1},"moves":["down","curve_down_left"]},{"start":{"x":1,"y":2},"moves":["down"]},{"start":{"x":0,"y":0},"moves":["right","right"]}]},{"symbol":{"name":"n","frequency":6.7},"strokes":[{"start":{"x":0,"y":0},"moves":["down"]},{"start":{"x":0,"y":1},"moves":["curve_right_down","curve_down_left"]},{"start":{"x":2,"y":1},"moves":["curve_left_down","curve_down_right"]},{"start":{"x":0,"y":0},"moves":["right","right"]}]},{"symbol":{"name":"s","frequency":6.3},"strokes":[{"start":{"x":1,"y":0},"moves":["down"]},{"start":{"x":1,"y":1},"moves":["down","curve_down_left"]},{"start":{"x":1,"y":1},"moves":["curve_right_down","down"]},{"start":{"x":0,"y":0},"moves":["right","right"]}]},{"symbol":{"name":"h","frequency":6.1},"strokes":[{"start":{"x":1,"y":0},"moves":["down","curve_down_left"]},{"start":{"x":0,"y":2},"moves":["curve_down_right","curve_right_up"]},{"start":{"x":2,"y":0},"moves":["down","down"]},{"start":{"x":0,"y":0},"moves":["right","right"]}]},{"symbol":{"name":"r","frequency":6},"strokes":[{"start":{"x":0,"y":0},"moves":["down","down"]},{"start":{"x":0,"y":2},"moves":["curve_down_right","curve_right_up"]},{"start":{"x":2,"y":0},"moves":["down","down"]},{"start":{"x":0,"y":0},"moves":["right","right"]}]},{"symbol":{"name":"d","frequency":4.3},"strokes":[{"start":{"x":0,"y":1},"moves":["right"]},{"start":{"x":1,"y":1},"moves":["curve_right_down","curve_down_left"]},{"start":{"x":1,"y":3},"moves":["right"]},{"start":{"x":1,"y":0},"moves":["down","down"]},{"start":{"x":0,"y":0},"moves":["right","right"]}]},{"symbol":{"name":"l","frequency":4},"strokes":[{"start":{"x":0,"y":1},"moves":["curve_right_down","down"]},{"start":{"x":0,"y":2},"moves":["curve_down_right","curve_right_up"]},{"start":{"x":2,"y":0},"moves":["down","down"]},{"start":{"x":0,"y":0},"moves":["right","right"]}]},{"symbol":{"name":"c","frequency":2.8},"strokes":[{"start":{"x":0,"y":0},"moves":["down","down"]},{"start":{"x":0,"y":1},"moves":["curve_right_down","down"]},{"start":{"x":1,"y":0},"moves":["down"]},{"start":{"x":2,"y":0},"moves":["down","curve_down_left"]},{"start":{"x":0,"y":0},"moves":["right","right"]}]},{"symbol":{"name":"u","frequency":2.8},"strokes":[{"start":{"x":0,"y":1},"moves":["curve_right_down","down"]},{"start":{"x":0,"y":3},"moves":["right"]},{"start":{"x":2,"y":0},"moves":["down","curve_down_left"]},{"start":{"x":2,"y":1},"moves":["down","curve_down_left"]},{"start":{"x":0,"y":0},"moves":["right","right"]}]},{"symbol":{"name":"m","frequency":2.4},"strokes":[{"start":{"x":1,"y":0},"moves":["down"]},{"start":{"x":1,"y":1},"moves":["down","curve_down_left"]},{"start":{"x":2,"y":0},"moves":["down","down"]},{"start":{"x":0,"y":0},"moves":["right","right"]}]},{"symbol":{"name":"w","frequency":2.4},"strokes":[{"start":{"x":0,"y":0},"moves":["down"]},{"start":{"x":0,"y":1},"moves":["curve_right_down","curve_down_left"]},{"start":{"x":2,"y":0},"moves":["down","down"]},{"start":{"x":0,"y":0},"moves":["right","right"]}]},{"symbol":{"name":"f","frequency":2.2},"strokes":[{"start":{"x":0,"y":1},"moves":["down","down"]},{"start":{"x":1,"y":0},"moves":["down"]},{"start":{"x":1,"y":1},"moves":["down","curve_down_left"]},{"start":{"x":0,"y":0},"moves":["right","right"]}]},{"symbol":{"name":"g","frequency":2},"strokes":[{"start":{"x":0,"y":0},"moves":["down"]},{"start":{"x":0,"y":1},"moves":["curve_right_down","curve_down_left"]},{"start":{"x":1,"y":0},"moves":["down"]},{"start":{"x":1,"y":1},"moves":["curve_right_down","curve_down_left"]},{"start":{"x":0,"y":0},"moves":["right","right"]}]},{"symbol":{"name":"y","frequency":2},"strokes":[{"start":{"x":1,"y":0},"moves":["down","down"]},{"start":{"x":1,"y":1},"moves":["curve_right_down","curve_down_left"]},{"start":{"x":1,"y":1},"moves":["curve_left_down","curve_down_right"]},{"start":{"x":0,"y":0},"moves":["right","right"]}]},{"symbol":{"name":"p","frequency":1.9},"strokes":[{"start":{"x":0,"y":0},"moves":["curve_right_down","down"]},{"start":{"x":0,"y":2},"moves":["curve_down_right","curve_right_up"]},{"start":{"x":2,"y":0},"moves":["down","down"]},{"start":{"x":0,"y":0},"moves":["right","right"]}]},{"symbol":{"name":"b","frequency":1.5},"strokes":[{"start":{"x":0,"y":1},"moves":["curve_right_down","down"]},{"start":{"x":1,"y":0},"moves":["down","down"]},{"start":{"x":1,"y":1},"moves":["curve_right_down","curve_down_left"]},{"start":{"x":0,"y":0},"moves":["right","right"]}]},{"symbol":{"name":"v","frequency":0.98},"strokes":[{"start":{"x":0,"y":2},"moves":["curve_down_right","curve_right_up"]},{"start":{"x":1,"y":1},"moves":["curve_right_down","down"]},{"start":{"x":2,"y":0},"moves":["down","down"]},{"start":{"x":0,"y":0},"moves":["right","right"]}]},{"symbol":{"name":"k","frequency":0.77},"strokes":[{"start":{"x":0,"y":0},"moves":["down"]},{"start":{"x":0,"y":1},"moves":["curve_right_down","curve_down_left"]},{"start":{"x":1,"y":0},"moves":["down"]},{"start":{"x":2,"y":0},"moves":["down","curve_down_left"]},{"start":{"x":0,"y":0},"moves":["right","right"]}]},{"symbol":{"name":"j","frequency":0.15},"strokes":[{"start":{"x":1,"y":0},"moves":["down","down"]},{"start":{"x":1,"y":1},"moves":["curve_right_down","curve_down_left"]},{"start":{"x":2,"y":0},"moves":["down","down"]},{"start":{"x":0,"y":0},"moves":["right","right"]}]},{"symbol":{"name":"x","frequency":0.15},"strokes":[{"start":{"x":0,"y":1},"moves":["curve_right_down","down"]},{"start":{"x":1,"y":0},"moves":["down"]},{"start":{"x":1,"y":1},"moves":["down","curve_down_left"]},{"start":{"x":2,"y":0},"moves":["down","curve_down_left"]},{"start":{"x":0,"y":0},"moves":["right","right"]}]},{"symbol":{"name":"q","frequency":0.1},"strokes":[{"start":{"x":0,"y":1},"moves":["curve_right_down","down"]},{"start":{"x":0,"y":2},"moves":["right"]},{"start":{"x":2,"y":0},"moves":["down","curve_down_left"]},{"start":{"x":2,"y":1},"moves":["down","down"]},{"start":{"x":0,"y":0},"moves":["right","right"]}]},{"symbol":{"name":"z","frequency":0.07},"strokes":[{"start":{"x":0,"y":0},"moves":["down"]},{"start":{"x":0,"y":1},"moves":["curve_right_down","down"]},{"start":{"x":0,"y":2},"moves":["curve_down_right","curve_right_up"]},{"start":{"x":2,"y":0},"moves":["down","curve_down_left"]},{"start":{"x":0,"y":0},"moves":["right","right"]}]}]}
