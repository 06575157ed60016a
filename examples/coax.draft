# The second edition of a small coaxial connector.
stacking worst-case

# What one dimension costs at each plus-or-minus tolerance.
curve ground 2um=1.40 5um=0.62 10um=0.35 20um=0.25
curve turned 5um=0.90 10um=0.52 25um=0.24 50um=0.14 100um=0.10
curve molded 15um=0.60 30um=0.28 60um=0.12 120um=0.08

# Along the axis, toward the socket. The plug's shoulder seats on the socket's face.
dimension nose from plug.shoulder to plug.insulator nominal 1.9mm curve molded
dimension pin-length from plug.insulator to plug.tip nominal 2.5mm curve turned
dimension recess from socket.face to socket.insulator frozen 1.98mm 2.03mm
dimension setback from socket.insulator to socket.mouth nominal 0.1mm curve molded
dimension depth from socket.mouth to socket.floor nominal 2.5mm curve turned
mate plug.shoulder socket.face

clearance air-gap from plug.insulator to socket.insulator min 0.02mm max 0.2mm
clearance tip-gap from plug.tip to socket.floor min 0.05mm
clearance engagement from socket.mouth to plug.tip min 2mm

# Across the axis, with the barrel resting on one wall of the bore.
dimension barrel from plug.left to plug.right nominal 4.57mm curve ground
dimension bore from socket.left to socket.right nominal 4.61mm curve turned
mate plug.left socket.left

clearance slide from plug.right to socket.right min 10um max 80um
