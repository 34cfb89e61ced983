import server/scenarios
import ./main
import ./shop { shop_settings }

with scenarios

test "the server won't start without a real country and time zone" {
  wrong = each("COUNTRY=UK", "TIME_ZONE=Europe/Atlantis")
  name = wrong.cut('=').0
  changed = shop_settings.filter(setting => not setting.starts_with(name)) + [wrong]
  scenarios.run(main.main, autostart: false, settings: changed, () => {
    result = scenarios.run_command("")
    expect result.exit_code == 2 and result.stderr.contains(name)
  })
}
