// Looks at the database directly.
import server/test_db

// All that's stored but for the tokens, to show that a request saved nothing.
pub fn rows_without_tokens() -> List<List<Text?>> {
  test_db.rows("""
    select name from account
    union all select survey::text from survey
    union all select pass::text from pass
    union all select shot::text from shot
    union all select held_shot::text from held_shot
    union all select reading::text from reading
    union all select rejection::text from rejection
    union all select coverage::text from coverage
    order by 1
    """)
}
