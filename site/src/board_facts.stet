// What several parts of the page ask of the board.
import ../../src/board { Board, Leader, Pass }

// While there's only one area, nobody is asked to choose.
pub fn has_several_areas(site: Board) -> Bool { site.areas.size > 1 }

pub fn is_in_crew(pass: Pass, leader: Leader) -> Bool { pass.status == :covered(leader.id) }

pub fn crew_of(site: Board, leader: Leader) -> List<Pass> {
  site.passes.filter(pass => is_in_crew(pass, leader))
}
