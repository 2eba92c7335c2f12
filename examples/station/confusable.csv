# Any two textures on one row are easily confused.
dots_fine,dots_coarse,dots_sparse
grid_fine,grid_coarse,crosshatch
horizontal_fine,vertical_fine,rising_fine,falling_fine
horizontal_coarse,vertical_coarse,rising_coarse,falling_coarse
dots_fine,grid_fine
dots_sparse,blank
grid_fine,solid
