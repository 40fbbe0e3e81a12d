// A student's film.
import ../../share/text_limits { Name, Remark }

pub data FilmDetails { title: Name, logline: Remark = "" }

pub data Film { details: FilmDetails }
