// style.css gives each of these classes a color.
const classes: List<Literal> = ["room-0", "room-1", "room-2", "room-3", "room-4", "room-5"]

// The class that colors the room at this position. If there are more rooms, the colors repeat.
pub fn class_of(room: Size) -> Literal { classes[room % classes.size] }
