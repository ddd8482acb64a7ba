// Entering grants, and reading them back.
import keys { KeyChecks }
import server/scenarios
import ./helpers { admin, enter, fake_keys, grant, hire, refusal, with_wording, wording }

with scenarios
with Keys, KeyChecks = fake_keys()

test "a grant is kept with both of its times, its evidence and who entered it" {
  with_wording(() => {
    clerk = hire(:clerk)
    receipt = clerk.post("/grants", grant("ann", on: "2027-01-10T01:00:00+01:00"))
    _ = enter("/grants", grant("bo", on: "now"))

    shown = clerk.get("/grants/{receipt.int_at("id")}")
    expect shown.text_at("made_at") == "2027-01-10T00:00:00.000Z"
    expect shown.text_at("recorded_at") == receipt.text_at("recorded_at")
    expect shown.is_time_near("recorded_at", 0s)
    expect shown.text_at("evidence") == "form 7" and shown.int_at("recorded_by") == 2
    expect clerk.get("/grants?customer=ann").json_at("items") == "[{shown.body}]"
  })
}

test "a grant that can't have been made is refused" {
  with_wording(() => {
    _ = enter("/wordings", wording("06-01", ["news", "offers"]))
    expect refusal("/grants", grant("ann", on: "01-10", wording_id: 9)) == "unknown_wording"
    expect refusal("/grants", grant("ann", on: "01-10", purpose: "offers")) == "not_in_wording"
    expect refusal("/grants", grant("ann", on: "01-10", wording_id: 2)) == "before_wording"
    expect refusal("/grants", grant("ann", on: "01-10", until: "01-10")) == "expires_too_soon"
    expect refusal("/grants", grant("ann", on: "03-02")) == "in_future"
    expect admin().post("/grants", grant("ann ", on: "01-10")).status() == 400
    expect admin().post("/grants", grant("ann", on: "01-10", channel: "fax")).status() == 400
    expect admin().get("/grants?customer=ann").int_at("items.size") == 0

    // A customer may agree to wording that's published, before it takes effect.
    _ = enter("/grants", grant("ann", on: "now", wording_id: 2))
  })
}

test "a grant is refused if its expiry couldn't be shown as RFC 3339" {
  with_wording(() => {
    // In UTC, this is in the year 10000.
    forever_in_new_york = grant("ann", on: "01-10", until: "9999-12-31T23:59:59-05:00")
    expect admin().post("/grants", forever_in_new_york).status() == 400

    _ = enter("/grants", grant("ann", on: "01-10", until: "9999-12-31T18:59:59-05:00"))
    expect admin().get("/grants/1").text_at("expires_at") == "9999-12-31T23:59:59.000Z"
  })
}
