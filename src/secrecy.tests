import server/scenarios
import ./main { play }

const proofs: [u8] = embed "secrecy.stet"

// Whether secrecy.stet's code calls the export that's served at this path.
fn is_in_proofs(path: Str) -> Bool {
  name = path.strip_prefix("/_calls/") else return false
  call = " {name.replace("/", ".")}("
  proofs.utf8_lossy().lines().any(line => line.cut_text("//").0.contains(call))
}

// If this fails for a new query or mutation, add that to secrecy.stet, and not to this list.
test "every route is in the proofs of privacy, apart from these" with scenarios {
  play(() => {
    paths = scenarios.served_routes().map(((_, path)) => path)
    expect paths.filter(path => not is_in_proofs(path)).sorted() == [
      "/*",
      "/_calls/account/change_password",
      "/_calls/account/join",
      "/_calls/account/sign_in",
      "/_calls/live",
      "/_calls/purchases/list",  // This shows private purchases, and access.purchases says whose.
      "/_calls/reset/send_link",
      "/_calls/reset/set_password",
      "/_calls/session",
      "/_calls/sign_out",
      "/assets/*",
      "/healthz",
    ]
  })
}
