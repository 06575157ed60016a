// Drafts that examples on several subjects share.

pub const small = """
  curve turned 10um=5 100um=2
  dimension pin from plug.a to plug.b nominal 8mm curve turned
  dimension grip from plug.c to plug.a nominal 5mm curve turned
  dimension bore from socket.a to socket.b frozen 8.07mm 8.13mm
  dimension wall from socket.b to socket.c nominal 1mm curve turned
  mate plug.a socket.a
  clearance fit from plug.b to socket.b min 50um
  """

pub const three_at_one_face = """
  curve c 10um=2 50um=1
  dimension depth from socket.face to socket.floor nominal 3mm curve c
  dimension thickness from seal.face to seal.back nominal 1mm curve c
  dimension nose from plug.face to plug.tip nominal 2mm curve c
  mate socket.face seal.face
  mate seal.face plug.face
  mate plug.face socket.face
  """

pub const tug_of_war = """
  curve c 10um=1
  dimension pin from plug.a to plug.b nominal 1mm curve c shift -50um 50um
  clearance short from plug.a to plug.b max 1mm
  clearance long from plug.a to plug.b min 1mm
  """
