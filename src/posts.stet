// Staff record which junctions have a post, and how many arms each can hold.
import error
import json { Json }
import sql { Row }
import server/db { Page, Tx }
import server/http { SignedIn, Staff }
import server/row
import server/verbs { Verbs }
import ./access
import ./inputs { Paging }
import ./junctions
import ./refusals

pub fn add_routes(edit router: http.Router<Text>) {
  router.read("GET /posts", list_posts)
  router.change("PUT /junctions/:id/post", set_post)
  router.change("DELETE /junctions/:id/post", delete_post)
}

pub type Capacity = Int where 1 <= it <= 1000

pub data Post is Json, Row { junction_id: Int, capacity: Capacity }

data PostFields is Json { capacity: Capacity }

pub fn find(edit tx: Tx, junction_id: Int) -> Post {
  tx.one<Post>("select * from {access.all_posts()} where junction_id = {junction_id}")
    else fail error.not_found("That junction has no post.")
}

// How many more arms a post can take.
pub data Room is Row { junction_id: Int, free: Size }

// With `trust_reports`, an arm that has an open report takes no place.
pub fn rooms(edit tx: Tx, trust_reports: Bool = false) -> List<Room> {
  standing = access.standing_arms(trust_reports)
  tx.all<Room>("""
    select post.junction_id, post.capacity - count(arm.id) as free
    from {access.all_posts()} left join {standing} on arm.junction_id = post.junction_id
    group by post.junction_id, post.capacity
    """)
}

fn list_posts(_: SignedIn<Text>, paging: Paging) -> Page<Post> {
  db.page<Post>(access.all_posts(), "junction_id", paging.page())
}

// Unlike `set_post`, this never changes a post that's there.
pub fn put_up(staff: Staff<Text>, edit tx: Tx, new: Post) -> Post {
  tx.execute_one<Post>("""
    insert into {access.posts_for_staff(staff)} (junction_id, capacity)
    values ({new.junction_id}, {new.capacity})
    on conflict (junction_id) do nothing returning *
    """)
    else fail refusals.of(:already_has_post)
}

// The database refuses, with 409, a capacity that's too small for the post's arms.
fn set_post(staff: Staff<Text>, edit tx: Tx, id: Int, fields: PostFields) -> Post {
  _ = junctions.find(edit tx, id)
  row.required(tx.execute_one<Post>("""
    insert into {access.posts_for_staff(staff)} (junction_id, capacity) values ({id}, {fields.capacity})
    on conflict (junction_id) do update set capacity = excluded.capacity returning *
    """))
}

fn delete_post(staff: Staff<Text>, edit tx: Tx, id: Int) {
  tx.must_change("delete from {access.posts_for_staff(staff)} where junction_id = {id}")
}
