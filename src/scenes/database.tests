// The database's own rules, which also hold for routes that are added later. These tests send it
// the statements that a mistaken route might.
import keys { KeyChecks }
import sql
import server/db { Schema }
import server/scenarios
import server/test_db
import /src/database { Migrations }
import /src/main
import ./helpers { test_keys }

with scenarios
with Keys, KeyChecks = test_keys()

// Ann and Bo shared the first outing, and Rae was alone on the second. Rae has confirmed Ann's
// bird.
const rows: Sql = """
  insert into account (id, name, role)
    values (2, 'ann', 'member'), (3, 'bo', 'reviewer'), (4, 'rae', 'reviewer');
  insert into species (name, is_rare, is_protected)
    values ('Hoopoe', true, false), ('Wren', false, false);
  insert into site (name, latitude, longitude) values ('Marsh', 52, 1), ('Wood', 53, 1);
  insert into outing (code, site_id, date, calendar_day)
    select gen_random_uuid(), 1, '2027-01-01', 1 from generate_series(1, 2);
  insert into checklist (member_id, outing_id, is_complete)
    values (2, 1, true), (3, 1, true), (4, 2, true);
  insert into sighting (checklist_id, species_id, status, reviewer_id) values (1, 1, 'confirmed', 4)
  """

fn with_rows(scene: fn()) {
  test_db.run(main.main, Migrations.steps, inserts: [rows], scene)
}

fn breaks(rule: Str, statement: sql.Statement) -> Bool {
  with db.Pool = db.new_pool(), db.Db = test_db.of_scene() {
    db.transaction(tx => tx.execute(statement)) catch e { return "{e}".contains(rule) }
  }

  false
}

test "the database refuses a verdict from a companion, whichever came first" {
  with_rows(() => {
    rule = "no_verdict_from_a_companion"
    expect breaks(rule, "update sighting set reviewer_id = 2")
    expect breaks(rule, "update sighting set reviewer_id = 3")
    expect breaks(rule, "update checklist set outing_id = 1 where member_id = 4")
    expect breaks(
      rule,
      "insert into checklist (member_id, outing_id, is_complete) values (4, 1, true)",
    )
    expect breaks(rule, """
      insert into sighting (checklist_id, species_id, status, reviewer_id) values (2, 1, 'rejected', 2)
      """)
    expect not breaks(rule, "update sighting set reviewer_id = 1")
  })
}

test "the database refuses to change what was sent, or to skip a review" {
  with_rows(() => {
    expect breaks("outing_is_final", "update outing set site_id = 2")
    expect breaks("outing_is_final", "update outing set date = '2027-01-02', calendar_day = 2")
    expect breaks("checklist_stays_as_sent", "update checklist set is_complete = false")
    expect breaks("checklist_stays_as_sent", "update checklist set member_id = 1 where id = 1")
    expect breaks("sighting_stays_as_sent", "update sighting set checklist_id = 2")
    expect breaks("sighting_stays_as_sent", "update sighting set species_id = 2")
    expect breaks("sighting_stays_as_sent", "update sighting set count = 2")
    expect breaks("sighting_stays_as_sent", "update sighting set note = 'Two of them'")
    expect breaks(
      "review_is_never_skipped",
      "update sighting set status = 'accepted', reviewer_id = null",
    )
  })
}

test "an upgrade withdraws the verdicts that companions have already given" {
  by_companion: Sql = """
    insert into sighting (checklist_id, species_id, status, reviewer_id) values (1, 2, 'confirmed', 3)
    """
  test_db.run(main.main, Migrations.steps[..8], inserts: [rows, by_companion], () => {
    expect test_db.rows("select status from sighting order by id") == [["confirmed"], ["pending"]]
  })
}
