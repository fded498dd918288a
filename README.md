# embedding
Fits one graph inside another, by giving each wanted node a connected chain of host nodes.
