// Shapes in whole numbers that several files of tests ask about.
import closest { Shape }
import vectors { vec3 }

pub fn plate() -> Shape { Shape.triangle(vec3(0, 0, 0), vec3(8, 0, 0), vec3(0, 8, 0)) }

pub fn tile() -> Shape { Shape.triangle(vec3(0, 0, 0), vec3(1, 0, 0), vec3(0, 1, 0)) }

pub fn crate() -> Shape { Shape.box(vec3(0, 0, 0), vec3(8, 4, 2)) }

pub fn cube() -> Shape { Shape.box(vec3(0, 0, 0), vec3(4, 4, 4)) }
