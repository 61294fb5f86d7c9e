name,id,frequency,max_probes
CrashSignal,0x050,0,1
BrakePressure,0x0A0,200,1
SteeringAngle,0x0C2,100,2
WheelSpeeds,0x1A0,100,2
YawRate,0x1B0,100,2
EngineTorque,0x280,50,3
GearPosition,0x2C0,20,3
CruiseControl,0x38A,10,4
DoorStatus,0x470,2,6
AmbientConditions,0x98FEF500,1,6
Odometer,0x520,0.5,8
DiagnosticRequest,0x7DF,0.1,8
ParkingBrake,0x3C0,10,4
TirePressure,0x5A0,1,8
TrailerStatus,0x5D8,5,6
NetworkWakeup,0x600,4,4
