// What the tests in command/ share. They run the real main on a simulated machine.
import server/scenarios { CommandResult, run_command }

pub const three_messages = """
  name,id,frequency,max_probes
  Brake,0xA0,1,1
  Wheel,0x1A0,100,2
  Door,0x470,2.5,2
  """

pub const six_messages = """
  name,id,frequency,max_probes
  Brake,0x0A0,200,1
  Steering,0x0C2,100,2
  Wheels,0x1A0,47,3
  Gear,0x2C0,19,4
  Door,0x470,2.3,5
  Odometer,0x520,0.5,5
  """

pub const whole_bus = """
  Name;ID;Frequency;Sender
  Brake;0x0A0;150;ESP
  Engine speed;0x0B4;100;ECM
  Torque;0x120;100;ECM
  Battery;0x2F1;50;BMS
  Door;1136;2;BCM
  Radio;0x5E0;0.25;HU
  Fuel;0x98FEF200;10;ECM
  """

pub const four_seeds = "list.csv --slots 8 --first-seed 23 --seeds 4"
pub const auto = "--others bus.csv --max-rejection auto"

// The machine starts with this list in list.csv, and with `whole_bus` in bus.csv.
pub fn with_list(list: [u8], scene: fn()) {
  scenarios.run(main, autostart: false, files: [("list.csv", list), ("bus.csv", whole_bus)], scene)
}

pub fn expect_refusal(command: Str, message: Str) {
  expect run_command(command) == CommandResult { exit_code: 2, stderr: "slotplan: {message}\n" }
}
