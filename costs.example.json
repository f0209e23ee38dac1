{
  "write_marks": 30000,
  "save_catalog": 60000,
  "save_entry": 200,
  "scan_folder": 1000,
  "scan_book": 5000,
  "scan_kib": 20,
  "recheck_limit": 20000000,
  "power_loss_percent": 5
}
