// Starts the real main on a simulated machine, with the demo's records in the folder r. The tests
// that do so are in scenes/, with a file for each subject, and in models/, where they compare the
// program with slow models.
import server/scenarios { Peers, peer_address, run_command }
import ./scenes/fakes { World }

pub const lots_csv: [u8] = embed "../demo/records/lots.csv"
pub const assembly_csv: [u8] = embed "../demo/records/assembly.csv"
pub const repacking_csv: [u8] = embed "../demo/records/repacking.csv"

with scenarios
with Peers = World()

pub fn with_records(scene: fn()) {
  files: [(Str, [u8])] = [
    ("r/lots.csv", lots_csv),
    ("r/assembly.csv", assembly_csv),
    ("r/repacking.csv", repacking_csv),
  ]
  settings: [Str] = [
    "WAREHOUSE_URL={peer_address("warehouse")}",
    "WAREHOUSE_TOKEN=warehouse-token",
    "NOTICES_URL={peer_address("notices")}",
    "NOTICES_TOKEN=notices-token",
  ]
  scenarios.run(main, autostart: false, settings: settings, files: files, scene)
}

pub fn with_recall(scene: fn()) {
  with_records(() => {
    expect run_command("open r --id R-1 --reason Cracks").exit_code == 0
    scene()
  })
}

// There are no records, servers or settings.
pub fn with_only(saved: [u8], scene: fn()) {
  scenarios.run(main, autostart: false, files: [("r/recall.json", saved)], scene)
}
