import server/scenarios
import ./main { play }

// Add a route here once it has a proof in secrecy.stet or call_secrecy.stet. `games.mine` has a
// claim of its own, that it only repeats `games.show`.
const proved_routes = """
  dealing/deal
  games/show games/mine
  hosting/create hosting/current_setup hosting/update hosting/call_off hosting/remove_player
  hunches/note
  rematch/play_again rematch/start_another
  seating/invitation seating/sit_down seating/leave
  trading/propose trading/pass trading/accept trading/refuse trading/withdraw trading/is_overdue
  trading/move_on trading/swap_with_barrow
  """

// These came with the starter, and have nothing to do with games.
const account_routes = """
  account/my_name account/is_staff account/is_admin account/join account/sign_in
  account/change_password
  people/list people/invite people/withdraw people/set_role people/set_disabled
  reset/send_link reset/set_password
  live session sign_out
  """

// A proof only covers the calls that it lists, so this is what notices a new one.
test "no route is added without a proof that it keeps the secrets" with scenarios {
  play(() => {
    known = Set.of("{proved_routes} {account_routes}".words().list().map(name => "/_calls/{name}"))
    others = scenarios.served_routes().map(route => route.1).filter(path => not known.has(path))
    expect others.sorted() == ["/*", "/assets/*", "/healthz"]
  })
}
