// The limits on a gym, for the checks and for the refusals that quote them. `gym.keeps_the_rules`
// gives the first two again on purpose, so that a slip here fails its proof.
pub const most_sets = 60
pub const most_holds = 500
pub const most_added_at_once = 50
pub const longest_name = 24
pub const last_crate = 999
