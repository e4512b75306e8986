// Reads and writes each outing's turn-back, and the place where it was last refused as cut off.
import sql { Row }
import server/db { Tx }
import ../access { User }
import ./saved_turn_back { TurnBack }

// ## Turn-backs

pub data TurnBackRow is Row { outing_id: Int, turn_back: TurnBack }

pub fn read_turn_backs(user: User, edit tx: Tx, outing_ids: [Int]) -> List<TurnBackRow> {
  tx.all<TurnBackRow>(
    "select * from {access.visible_turn_backs(user)} where outing_id = any({outing_ids})"
  )
}

pub fn save_turn_back(guide: User, edit tx: Tx, id: Int, new: TurnBack) {
  tx.execute("""
    insert into {access.own_turn_backs(guide).under_parent(id)}
      (goal, from_id, to_id, leaves_at, trail_ids)
    values ({new.goal}, {new.from_id}, {new.to_id}, {new.leaves_at}, {new.trail_ids}::bigint[])
    on conflict (outing_id) do update
    set goal = excluded.goal, from_id = excluded.from_id, to_id = excluded.to_id,
      leaves_at = excluded.leaves_at, trail_ids = excluded.trail_ids
    """)
}

pub fn forget_turn_back(guide: User, edit tx: Tx, id: Int) {
  tx.execute("delete from {access.own_turn_backs(guide)} where outing_id = {id}")
}

// ## Places where a group was cut off

pub data CutOffRow is Row { outing_id: Int, place_id: Int }

pub fn read_cut_offs(user: User, edit tx: Tx, outing_ids: [Int]) -> List<CutOffRow> {
  tx.all<CutOffRow>(
    "select * from {access.visible_cut_offs(user)} where outing_id = any({outing_ids})"
  )
}

pub fn save_cut_off(guide: User, edit tx: Tx, id: Int, place_id: Int) {
  tx.execute("""
    insert into {access.own_cut_offs(guide).under_parent(id)} (place_id) values ({place_id})
    on conflict (outing_id) do update set place_id = excluded.place_id
    """)
}

pub fn forget_cut_off(guide: User, edit tx: Tx, id: Int) {
  tx.execute("delete from {access.own_cut_offs(guide)} where outing_id = {id}")
}
