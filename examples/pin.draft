# What one dimension costs to make at each ± tolerance.
curve turned 10um=0.52 25um=0.24 50um=0.14

dimension pin from plug.face to plug.tip nominal 4.5mm curve turned
dimension depth from socket.face to socket.floor frozen 4.58mm 4.62mm
mate plug.face socket.face
clearance tip-gap from plug.tip to socket.floor min 50um
