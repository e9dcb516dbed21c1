// Operations that Grid's methods would write in place, if they weren't generic.
//
// A caller's release checks generic code again, and rejects any guard there that needs a claim to
// prove it. It leaves a guard in code that isn't generic to the package's own proof. So each such
// guard goes in a function here. test/guards.sh finds any that's been missed.

part of polygrid

fn piece_in(pieces: Map<PieceId, Piece>, id: PieceId) -> read Piece {
  proved require pieces.has(id)

  pieces[id]
}

fn set_pose(edit pieces: Map<PieceId, Piece>, id: PieceId, pose: Pose) {
  proved require pieces.has(id) and pose.cannot_overflow()
  claim every each: PieceId { pieces.has(each) == (old pieces).has(each) }
  claim every each, was in old pieces {
    identical(pieces[each].shape, was.shape)
      and pieces[each].pose == if each == id { pose } else { was.pose }
  }

  pieces[id].pose = pose
}

// How far a goal falls short of the horizon.
fn shortfall_of(goal: Size) -> Size {
  proved require goal <= horizon

  horizon - goal
}
