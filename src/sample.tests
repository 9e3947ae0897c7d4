// How the page words the moments of the sample play that tests look for.

// These are its three gaps, earliest first.
pub const noras_act = "Nora acts on “Tom is Walter's son”"
pub const toms_act = "Tom acts on “The boatyard is mortgaged”"
pub const noras_reveal = "Nora reveals “Edith put out the harbor light”"

// This is in The Wake.
pub const agnes_act = "Agnes acts on “Tom is Walter's son”"

// These are in The Counting House.
pub const ediths_reveal = "Edith reveals “The boatyard is mortgaged”"
pub const pryces_reveal = "Mr Pryce reveals “There is a second will”"
