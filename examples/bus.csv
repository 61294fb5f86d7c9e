name,id,frequency,sender
BrakePressure,0x0A0,200,ESP
EngineSpeed,0x0B4,200,ECM
SteeringAngle,0x0C2,100,EPS
PedalPosition,0x120,100,ECM
MotorCurrent,0x130,200,INV
LaneOffset,0x210,50,CAM
RadarTarget,0x230,100,ACC
CellVoltages,0x2F1,50,BMS
CabinClimate,0x540,2,HVAC
FuelEconomy,0x98FEF200,10,ECM
