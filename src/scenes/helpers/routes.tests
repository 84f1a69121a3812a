// For the scenes that try every route.
import server/scenarios { Call, served_routes }
import ./crews { set_up, small_vessel }
import ./layouts { oseberg, troll }
import ./people { account_body, add_account }
import ./shots { at, line_one, rejection_body, upload_body }

// Sets up a pass and a rejection, and returns a call that would work for each route.
pub fn call_for_each_route() -> List<Call> {
  crew = set_up(troll)
  _ = crew.load("L1", line_one[..2])
  _ = crew.reject(at(0s), at(0s))
  ada = add_account("ada", :admin)
  reports = ["passes", "passes/1", "rejections", "cells", "patches", "patches/0/0"]
  reads = reports.map(rest => crew.path(rest))
    + ["/healthz", "/accounts", "/surveys", "/surveys/{crew.survey}", crew.plan_path(small_vessel)]
  calls = reads.map(path => ada.new_request("GET", path, "")) + [
    ada.new_request("POST", "/accounts", account_body("eve", :admin)),
    ada.new_request("POST", "/accounts/1/token", ""),
    ada.new_request("DELETE", "/accounts/2/token", ""),
    ada.new_request("POST", "/surveys", oseberg.body()),
    crew.navigator.new_request("POST", crew.path("passes"), upload_body("L1", line_one)),
    crew.navigator.new_request("DELETE", crew.path("passes/1"), ""),
    crew.quality.new_request("POST", crew.path("rejections"), rejection_body(at(0s), at(10s))),
    crew.quality.new_request("DELETE", crew.path("rejections/1"), ""),
  ]
  expect calls.size == served_routes().size  // A new route needs a call here.
  calls
}
